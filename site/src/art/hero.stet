// The hero, seen from behind, standing on the origin.
pub view Hero(walked_ms: Int) {
  stride = (F64(walked_ms) / 95.0).sin()

  <g class="ink" aria-hidden="true">
    <ellipse class="shade" rx="36" ry="8"/>
    <g class="bobbing" transform="translate(0 {-4.0 * stride.abs()}) rotate({2.0 * stride})">
      <rect x="-19" y={-34.0 + 7.0 * stride} width="16" height="30" rx="7" fill="#6b4429"/>
      <rect x="3" y={-34.0 - 7.0 * stride} width="16" height="30" rx="7" fill="#6b4429"/>
      <path d="M20-70l18-30M27-94l14 8" stroke-width="6"/>
      <path d="M-16-78h32q16 22 19 52q-35 12-70 0q3-30 19-52z" fill="#c8452e"/>
      <path d="M14-76l-26 26" stroke="#6b4429" stroke-width="5"/>
      <rect x="-32" y="-54" width="32" height="26" rx="7" fill="#cf9552"/>
      <path d="M-32-46q16 12 32 0" fill="none"/>
      <circle cy="-92" r="19" fill="#7b4a26"/>
      <path d="M-8-112q-10-22-28-18q4 18 22 22z" fill="#fffaf0"/>
      <path d="M-26-94q8-28 28-28t24 28q-26 8-52 0z" fill="#3f8a5b"/>
    </g>
  </g>
}
