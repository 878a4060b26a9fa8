// The villagers, from the shoulders up, in a square of 120 around the origin.
import ../errand { Item }

type Hat = bonnet | straw | cap | helmet | hood | bun
type Whiskers = bare | beard | mustache

data Look { hat: Hat, whiskers: Whiskers, skin: Literal, hair: Literal, cloth: Literal }

fn look(hat: Hat, whiskers: Whiskers, skin: Literal, hair: Literal, cloth: Literal) -> Look {
  Look { hat, whiskers, skin, hair, cloth }
}

table look_of(owner: Item) -> Look {
  :apple   => look(:bonnet, :bare, "#f6cfae", "#e6e2dc", "#5ba357")
  :brush   => look(:straw, :bare, "#c98d5f", "#3d2a20", "#4a86b8")
  :coin    => look(:cap, :mustache, "#f0c29c", "#5a4636", "#6a5a9c")
  :egg     => look(:bun, :bare, "#a86d45", "#2a1d18", "#f0bd45")
  :flowers => look(:hood, :bare, "#f6cfae", "#b0682f", "#56657f")
  :horn    => look(:helmet, :mustache, "#e6ae84", "#b5522a", "#3f6f8f")
  :kite    => look(:straw, :beard, "#f0c29c", "#f1eee8", "#a8663a")
  :letter  => look(:cap, :bare, "#e0a878", "#e3b448", "#c8452e")
  :net     => look(:bonnet, :bare, "#c98d5f", "#77706c", "#5d4a6b")
  :quill   => look(:hood, :beard, "#e6ae84", "#9a8a7c", "#96603a")
  :ribbon  => look(:bun, :bare, "#f6cfae", "#c4552a", "#d9578b")
  :tonic   => look(:cap, :beard, "#a86d45", "#d8d4cf", "#2f8a80")
}

pub view FaceArt(owner: Item) {
  Look { hat, whiskers, skin, hair, cloth } = look_of(owner)

  <g class="ink thin">
    <path d="M-44 62q0-34 44-34t44 34z" fill={cloth}/>
    match hat {
      :bonnet => <circle cy="-6" r="41" fill="#fffaf0"/>
      :hood => <path d="M0-54q44 16 40 66q-8 28-40 28t-40-28q-4-50 40-66z" fill={cloth}/>
      :bun => <circle cy="-40" r="14" fill={hair}/>
      else => {}
    }
    <circle cy="-4" r="32" fill={hair}/>
    <path d="M-27-4q18-4 27-18q9 14 27 18q2 38-27 38t-27-38z" fill={skin}/>
    <Features whiskers={whiskers} hair={hair}/>
    match hat {
      :straw => <path d="M-52-14q10-10 26-12q4-26 26-26t26 26q16 2 26 12z" fill="#f5cd54"/>
      :helmet => <path d="M-42-14l10-8q4-28 32-32q28 4 32 32l10 8z" fill="#b9c2cc"/>
      :cap => {
        <path d="M18-38q8-20 30-18q-4 20-26 24z" fill="#fffaf0"/>
        <path d="M-32-16q-16-26 22-30q50-2 42 30q-32-10-64 0z" fill={cloth}/>
      }
      else => {}
    }
  </g>
}

view Features(whiskers: Whiskers, hair: Literal) {
  <path d="M-18 13h0M18 13h0" stroke="#e8705a" stroke-width="10" opacity="0.4"/>
  <path d="M-11 2v3M11 2v3" stroke-width="5"/>
  if whiskers == :beard {
    <path d="M-26 12q26 8 52 0q0 32-26 40q-26-8-26-40z" fill={hair}/>
  }
  <path d="M-7 21q7 7 14 0M-3 11q3 3 6 0" fill="none"/>
  if whiskers == :mustache {
    <path d="M0 14q-14-4-20 8q14 4 20-4q6 8 20 4q-6-12-20-8z" fill={hair}/>
  }
}
