// The characters' drawings. They share a body and a face, and each has its own head.
import /share/cast { Figure }
import /share/panel { Tone }

table color(figure: Figure) -> Literal {
  :fox    => "#ff8a3d"
  :robot  => "#8fc7e8"
  :cat    => "#b9a2ec"
  :bird   => "#ffd23f"
  :bear   => "#c68e5f"
  :frog   => "#7fd06b"
  :rabbit => "#ffb8cc"
  :ghost  => "#f7f7ff"
}

// `tone` is how they're speaking, if they are.
pub view FigureDrawing(figure: Figure, tone: Tone? = none, is_holding: Bool = false, ...svg) {
  <svg
    viewBox="0 0 60 92"
    aria-hidden="true"
    fill={color(figure)}
    stroke="#221d1a"
    stroke-width="2"
    stroke-linecap="round"
    stroke-linejoin="round"
    ...
  >
    <Body is_floating={figure is :ghost} is_holding={is_holding}/>
    <Head figure={figure}/>
    <Face tone={tone}/>
  </svg>
}

// Just the head, to stand for a character in a list.
pub view Portrait(figure: Figure) {
  <svg
    class="portrait"
    viewBox="4 2 52 54"
    aria-hidden="true"
    fill={color(figure)}
    stroke="#221d1a"
    stroke-width="2.5"
    stroke-linecap="round"
    stroke-linejoin="round"
  >
    <Head figure={figure}/>
    <Face tone={none}/>
  </svg>
}

view Body(is_floating: Bool, is_holding: Bool) {
  <path fill="none" d="M19 59q-8 4-8 13"/>
  <path fill="none" d={if is_holding { "M41 60q8 6 14 2" } else { "M41 59q8 4 8 13" }}/>
  if is_floating {
    <path d="M17 46h26l3 38-8-5-8 6-8-6-8 5z"/>
  } else {
    <path fill="none" d="M25 80v10h-5M35 80v10h5"/>
    <rect x="17" y="48" width="26" height="33" rx="12"/>
    <ellipse cx="30" cy="68" rx="7" ry="8" fill="#fff" fill-opacity="0.55" stroke="none"/>
  }
}

view Head(figure: Figure) {
  match figure {
    :fox => {
      <path d="M12 28 11 7l14 11h10L49 7l-1 21 6 10q-10 15-24 15T6 38z"/>
      <path fill="#fff6ea" stroke="none" d="M9 39q14-3 21 1 7-4 21-1-9 13-21 13T9 39"/>
    }
    :robot => {
      <path fill="none" d="M30 18V9"/>
      <circle cx="30" cy="7" r="3" fill="#ff5a47"/>
      <path d="M7 30h46v10H7z"/>
      <rect x="11" y="18" width="38" height="34" rx="6"/>
    }
    :cat => {
      <path d="m12 29 1-19 12 8h10l12-8 1 19c5 16-6 24-18 24S7 45 12 29z"/>
      <path fill="none" stroke-width="1.2" d="m5 37 10 2M5 44l10-2m40-5-10 2m10 5-10-2"/>
    }
    :bird => {
      <path fill="#ff5a47" d="M25 18q-7-10 0-9 4 1 5 4 1-10 6-7 3 3-1 12z"/>
      <circle cx="30" cy="35" r="18"/>
      <path fill="#ff8a3d" stroke-width="1.4" d="M26 37h8l-4 5z"/>
    }
    :bear => {
      <circle cx="15" cy="20" r="7"/>
      <circle cx="45" cy="20" r="7"/>
      <ellipse cx="30" cy="35" rx="20" ry="18"/>
      <ellipse cx="30" cy="43" rx="10" ry="8" fill="#f3dcc0" stroke="none"/>
    }
    :frog => {
      <path d="M13 30c-3-15 15-17 16-5h2c1-12 19-10 16 5 12 10 3 23-17 23S1 40 13 30z"/>
      <path fill="#fff" stroke-width="1.2" d="M17 31a5 5 0 1 1 0 .1m16-.1a5 5 0 1 1 0 .1"/>
    }
    :rabbit => {
      <path d="M19 25C10 0 28-3 27 22m6 0C32-3 50 0 41 25"/>
      <ellipse cx="30" cy="36" rx="18" ry="17"/>
    }
    :ghost => <path d="M12 50V34a18 19 0 0 1 36 0v16q-18 6-36 0z"/>
  }
}

view Face(tone: Tone?) {
  <g fill="#221d1a" stroke-width="1.6">
    <circle cx="22.5" cy="32" r="1.5"/>
    <circle cx="37.5" cy="32" r="1.5"/>
    match tone {
      none => <path fill="none" d="M25 44q5 4 10 0"/>
      some(:says) => <path fill="#7a2b22" d="M25 44h10q-1 5-5 5t-5-5z"/>
      some(:whispers) => <circle cx="33" cy="46" r="1.6" fill="#7a2b22"/>
      some(:thinks) => <path fill="none" d="m26 46 8-1M34 26q4-3 8 0"/>
      some(:shouts) => {
        <path fill="none" d="m18 25 8 3m16-3-8 3"/>
        <ellipse cx="30" cy="45.5" rx="5.5" ry="4.5" fill="#7a2b22"/>
      }
    }
  </g>
}
