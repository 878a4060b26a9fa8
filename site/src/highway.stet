// The screen on which the hero walks.
import ./art/hero { Hero }
import ./art/landscape { Landscape, Passing, Roadside }
import ./game
import ./scene { stop_ms }
import ./visitor { Visitor }

pub view Highway() {
  live walked_ms = game.journey.elapsed_ms
  live stop = game.journey.stop()
  live scene = game.journey.scene()
  live visit = game.journey.visit

  <div class="highway">
    <Landscape walked_ms={@walked_ms} progress={F64(@walked_ms) / F64(game.journey.total_ms())}>
      if @visit is none {
        <Passing part={F64(@walked_ms - @stop * stop_ms) / F64(stop_ms)}>
          <Roadside scene={@scene} is_on_left={@stop % 2 == 1}/>
        </Passing>
      }
      <g transform="translate(0 585)"><Hero walked_ms={@walked_ms}/></g>
    </Landscape>
    if @visit is some(visit) {
      <Visitor visit={visit} on.finish={game.finish_listening()}/>
    }
  </div>
}
