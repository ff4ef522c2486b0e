// The places' drawings. A narrow set shows only the middle of one, so that's where its landmark is.
import /share/cast { Backdrop }

pub table sky(backdrop: Backdrop) -> Literal {
  :room   => "#fde9c8"
  :street => "#ffe0d6"
  :forest => "#e2f4d5"
  :harbor => "#d9f0fb"
  :desert => "#ffefb8"
  :castle => "#e8e1fa"
  :snow   => "#d5e4f5"
  :space  => "#3b3970"
}

table ground(backdrop: Backdrop) -> Literal {
  :room   => "#dcae7c"
  :street => "#c3bcb8"
  :forest => "#9fce84"
  :harbor => "#cfa97e"
  :desert => "#f2c879"
  :castle => "#b4d59a"
  :snow   => "#ffffff"
  :space  => "#c9c6d9"
}

pub view Scenery(backdrop: Backdrop, ...svg) {
  <svg
    viewBox="0 0 400 230"
    preserveAspectRatio="xMidYMax slice"
    aria-hidden="true"
    stroke="#221d1a"
    stroke-opacity="0.35"
    stroke-width="1.5"
    stroke-linejoin="round"
    ...
  >
    match backdrop {
      :room => <Room/>
      :street => <Street/>
      :forest => <Forest/>
      :harbor => <Harbor/>
      :desert => <Desert/>
      :castle => <Castle/>
      :snow => <Snow/>
      :space => <Space/>
    }
    <path fill={ground(backdrop)} d="M-5 175h410v60H-5z"/>
  </svg>
}

// A small picture of a place, to stand for it in a list.
pub view Postcard(backdrop: Backdrop) {
  <Scenery backdrop={backdrop} class="postcard" style.background-color={sky(backdrop)}/>
}

view Room() {
  <path fill="#f6d5a4" d="M-5 140h410v40H-5z"/>
  <path fill="#d9f0fb" d="M160 22h80v76h-80zm40 0v76m-40-38h80"/>
  <path fill="#f4998a" d="M150 16h28q0 50-16 90h-12zm100 0h-28q0 50 16 90h12z"/>
  <path fill="#c99a68" d="M20 50h70v125H20zm0 42h70m-70 42h70"/>
  <path fill="#9cc5b0" d="M28 64h10v28H28zm14 6h10v22H42zm20 36h10v28H62z"/>
  <path fill="#fff3b0" d="m318 66-10 34h48l-10-34zm14 34v75"/>
}

view Street() {
  <path
    fill="#f3c0b2"
    d="M0 70h60v110H0zm110-26h56v136h-56zm126 16h66v120h-66zm112-22h56v142h-56z"
  />
  <path fill="#e6a999" d="M56 96h58v84H56zm110-60 35-24 35 24v144h-70zm132 66h54v78h-54z"/>
  for x in [14, 124, 144, 180, 210, 250, 276, 366] {
    <path fill="#fff6cf" d="M{x} 80h11v15h-11zm0 32h11v15h-11z"/>
  }
  <circle cx="201" cy="46" r="11" fill="#fff"/>
  <path fill="none" d="M201 38v8h6"/>
}

view Forest() {
  for (x, y) in [(30, 40), (105, 60), (168, 14), (238, 36), (305, 56), (372, 24)] key x {
    <path fill="#b58d68" d="M{x - 5} 100h10v80h-10z"/>
    <path fill="#8cc79a" d="m{x} {y} 22 40h-10l22 44h-68l22-44h-10z"/>
  }
}

view Harbor() {
  <path fill="#8fcbe8" d="M-5 120h410v60H-5z"/>
  <path fill="#fff" d="m222 124 5-76h20l5 76zM92 108V56l36 52zm-5 0V70l-22 38z"/>
  <path fill="#f4998a" d="M225 76h24l1 16h-26zm-1-40 13-13 13 13zM62 113h70l-12 14H72z"/>
  <path fill="#fff3b0" d="M228 36h18v12h-18z"/>
  <path
    fill="none"
    d="M150 48q7-8 13 0 6-8 13 0m130 14q7-8 13 0 6-8 13 0M20 148q8 6 16 0t16 0m250 0q8 6 16 0t16 0"
  />
}

view Desert() {
  <circle cx="172" cy="46" r="22" fill="#ffb969"/>
  <path fill="#f7d995" d="M-5 150q70-50 160-8t250-12v50H-5z"/>
  <path fill="#e8b970" d="m290 140 44-66 50 62z"/>
  for x in [58, 236] {
    <path fill="#8cc79a" d="M{x} 178v-50h-18V98h10v20h8V74q7-10 14 0v34h8V88h10v30h-18v60z"/>
  }
}

view Castle() {
  <path fill="#cfc8dc" d="M50 104h20v10h20v-10h20v10h180v-10h20v10h20v-10h20v76H50z"/>
  <path
    fill="#ddd7e8"
    d="M164 52h14v10h15V52h14v10h15V52h14v128h-72zM20 74h40v106H20zm320 0h40v106h-40z"
  />
  <path fill="#f4998a" d="M200 52V14l26 9-26 9M14 74l26-40 26 40zm320 0 26-40 26 40z"/>
  <path fill="#8f86a8" d="M194 96V82q6-10 12 0v14z"/>
}

view Snow() {
  <path fill="#b3c8e2" d="m-5 150 75-90 60 70 70-106 80 116 56-74 70 84v30H-5z"/>
  <path
    fill="#fff"
    d="m200 24 28 41-16-6-12 12-12-12-15 6zM70 60l22 26-14-3-8 9-8-9-13 2zm266 6 20 24-12-2-8 8-8-8-9 1z"
  />
  for (x, y) in [(24, 34), (118, 46), (160, 24), (246, 36), (292, 58), (376, 30)] key x {
    <circle cx={x} cy={y} r="3" fill="#fff" stroke="none"/>
  }
}

view Space() {
  <circle cx="228" cy="48" r="22" fill="#7fc4f0"/>
  <path fill="#8fd694" stroke="none" d="M214 38q10-10 16 0t-4 14-12-14m20 18q10-8 12 0-6 10-12 0"/>
  for (x, y) in [(30, 50), (84, 104), (122, 34), (166, 62), (290, 96), (330, 30), (372, 74)] key x {
    <path fill="#fff3b0" stroke="none" d="m{x} {y - 6} 2 4 4 2-4 2-2 4-2-4-4-2 4-2z"/>
  }
  <path fill="#a7a3c2" d="m-5 176 40-30 36 20 50-26 60 34 70-22 50 16 50-32 54 40z"/>
}
