// The signposts. Each stands on the origin, and is at most 230 wide and 220 tall.
import ../signposts { Board, Side, Sign }

pub view SignArt(sign: Sign) {
  <g class="ink" role="img" aria-label={describe(sign)}>
    <ellipse class="shade" rx="30" ry="7"/>
    <path d="M-7 0v-176l7-9l7 9v176z" fill="#96603a"/>
    match sign {
      :miles(miles) => {
        <Arm points={:left} x={-18} y={-146} fill="#fffaf0">"{miles.left} mi"</Arm>
        <Arm points={:right} x={18} y={-90} fill="#fffaf0">"{miles.right} mi"</Arm>
      }
      :word(board) => <Arm points={board.points} y={-125} fill="#f5cd54">{word(board)}</Arm>
      :goblin(board) => {
        <Goblin/>
        <g class="goblin"><Arm points={board.points} y={-125} fill="#6b3fa0">{word(board)}</Arm></g>
      }
    }
  </g>
}

fn word(board: Board) -> Text { board.says.name.upper_ascii() }

fn describe(sign: Sign) -> Text {
  match sign {
    :miles(miles) => "Left {miles.left} miles, right {miles.right} miles"
    :word(board) => "A sign says {board.says.name}"
    :goblin(board) => "A goblin says {board.says.name}"
  }
}

view Arm(points: Side, y: Int, fill: Literal, children: view(), x: Int = 0) {
  direction = if points == :left { -1 } else { 1 }

  <g transform="translate({x} {y})">
    <path d="M-76-26h136l28 26l-28 26h-136z" fill={fill} transform="scale({direction} 1)"/>
    <text x={-2 * direction} y="11">children()</text>
  </g>
}

view Goblin() {
  <g transform="translate(0 -170)" fill="#8cc152">
    <path d="M-20-8l-30-16q4 30 30 30zM20-8l30-16q-4 30-30 30z"/>
    <ellipse rx="27" ry="25"/>
    <path d="M-17-10l11 5M17-10l-11 5M-10-3v2M10-3v2" fill="none"/>
    <path d="M-13 7h26q-13 16-26 0z" fill="#fffaf0" stroke-width="2"/>
  </g>
}
