// The keeper sits on the origin. Her hands are drawn apart, so that a cord can pass behind them.

const skin = "#b9774b"
const shaded_skin = "#9c5f3a"
const hair = "#ddd6d0"

pub view Keeper(is_tying: Bool) {
  <path class="limb" d="M-28 -108Q-52 -70 -62 -76" stroke={shaded_skin}/>
  <path d="M-66 0Q-84 -30 -40 -42H40Q84 -30 66 0Z" fill="#27415f"/>
  <path class="stitch" d="M-66 -14Q0 -2 66 -14"/>
  <ellipse cx="-8" cy="-1" rx="17" ry="6" fill={skin}/>
  <path d="M-46 -34Q-50 -118 -14 -128H14Q52 -118 48 -34Q0 -22 -46 -34Z" fill="#c04a35"/>
  <path class="weave" d="M-44 -48l9 -9l9 11l9 -9l9 11l9 -10l9 10l9 -11l9 9l9 -11l8 9"/>
  <path d="M-10 -140H10V-126Q0 -112 -10 -126Z" fill={shaded_skin}/>
  <path class="shells" d="M-19 -122Q-2 -92 19 -122"/>
  <g class="head" class.bowed={is_tying}><Face is_tying={is_tying}/></g>
}

view Face(is_tying: Bool) {
  <path class="weave" d="M-6 -208L38 -190"/>
  <circle cx="14" cy="-196" r="14" fill="#c2b9b4"/>
  <ellipse cx="1" cy="-166" rx="29" ry="28" fill={hair}/>
  <ellipse cx="-4" cy="-158" rx="24" ry="26" fill={skin}/>
  <path
    d="M-29 -162Q-28 -190 -2 -190Q26 -188 24 -156Q2 -162 -10 -180Q-16 -168 -29 -162Z"
    fill={hair}
  />
  <circle cx="20" cy="-155" r="5" fill={skin}/>
  <circle class="weave" cx="21" cy="-144" r="6"/>
  <circle cx="-20" cy="-149" r="4.5" fill="#c9604688"/>
  <circle cx="6" cy="-148" r="5" fill="#c9604688"/>
  <path
    class="lines"
    d="M-10 -156q-4 7 1 8M-15 -142q7 5 14 -1M-21 -166q3 -2 7 -1M-3 -166q4 -1 7 1"
  />
  if is_tying {
    <path class="lines" d="M-21 -159q3.5 4 7 0M-3 -159q3.5 4 7 0"/>
  } else {
    <path class="eyes" d="M-17.5 -159v1M0 -159v1"/>
  }
}

pub view Hands(is_tying: Bool) {
  <g class="far arm" class.busy={is_tying}>
    <path class="limb" d="M-56 -76L-82 -80" stroke={shaded_skin}/>
    <path class="fingers" d="M-82 -84l-12 -2M-82 -80h-14M-82 -76l-12 2" stroke={shaded_skin}/>
  </g>
  <g class="near arm" class.busy={is_tying}>
    <path class="limb" d="M8 -74Q-24 -56 -80 -60" stroke={skin}/>
    <path
      class="fingers"
      d="M-78 -63l-7 -7M-80 -64l-14 -1M-80 -60h-16M-80 -56l-13 1"
      stroke={skin}
    />
  </g>
  <path d="M22 -120Q48 -112 38 -82Q28 -62 4 -58L-4 -82Q14 -90 22 -120Z" fill="#a13a2b"/>
  <path class="stitch" d="M1 -82L8 -61"/>
}

pub view Portrait() {
  <svg class="portrait" viewBox="-60 -216 120 120" aria-hidden="true">
    <Keeper is_tying={false}/>
  </svg>
}
