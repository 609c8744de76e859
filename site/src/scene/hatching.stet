// The engraver's textures, which are laid over flat tints.

pub view Hatching() {
  <defs>
    <Texture id="ruled" width={8} height={4} lines="M0 2H8"/>
    <Texture id="slanted" width={5} height={5} lines="M-1 1L1-1M0 5L5 0M4 6L6 4"/>
    <Texture id="boards" width={15} height={60} lines="M7 0V41M7 46V60"/>
    <Texture id="bricks" width={14} height={12} lines="M0 1H14M0 7H14M3 1V7M10 7V12M10 0V1"/>
    <Texture id="tiles" width={12} height={16} lines="M0 1q6 12 12 0M-6 9q6 12 12 0q6 12 12 0"/>
    <Texture
      id="gravel"
      width={37}
      height={23}
      lines="M2 4h9M19 2h3M26 8h8M8 13h4M17 17h10M1 20h5M15 8q2-3 4 0q-2 2-4 0M31 18q2-3 4 0"
    />
  </defs>
}

view Texture(id: Literal, width: Int, height: Int, lines: Str) {
  <pattern id={id} width={width} height={height} patternUnits="userSpaceOnUse">
    <path d={lines} stroke-width=".55" opacity=".6"/>
  </pattern>
}

// A shape that's tinted and then textured.
pub view Wash(d: Str, tint: Literal, texture: Literal) {
  <path d={d} fill={tint} stroke="none"/>
  <path d={d} fill={texture}/>
}
