// The neighbor's room. As upstairs, a count of hits is the key of whatever they shake.

pub view Downstairs(taps: Int, knocks: Int, is_happy: Bool) {
  <rect y="188" width="400" height="184" fill="#22616b"/>
  <rect y="318" width="400" height="54" fill="#1b4f5b"/>
  <path d="M0 318H400" stroke="#2f7b82" stroke-width="3"/>
  <rect y="362" width="400" height="10" fill="#3a2a35"/>
  <Clock/>
  <Armchair/>
  <g key={knocks} class.startled={knocks > 0 and not is_happy}><Cat/></g>
  <g transform="translate(72 190)"><g key={taps} class.swinging={taps > 0}><Lamp/></g></g>
  <g transform="translate(236 362)">
    <Neighbor key={knocks} is_knocking={knocks > 0} is_happy={is_happy}/>
  </g>
  <path
    d="M186 190l-12 7l-10-3l-9 6M186 190l10 8l9-2l7 6"
    fill="none"
    stroke="#143a45"
    stroke-width="1.5"
  />
}

view Clock() {
  <g transform="translate(348 246)">
    <path d="M0 16v32" stroke="#d9a04f" stroke-width="2"/>
    <circle cy="50" r="6" fill="#d9a04f"/>
    <circle r="20" fill="#f5efe2" stroke="#7a4a35" stroke-width="5"/>
    <path
      d="M0-13V0l-5-8"
      fill="none"
      stroke="#2a2140"
      stroke-width="2.5"
      stroke-linecap="round"
      stroke-linejoin="round"
    />
  </g>
}

view Armchair() {
  <g transform="translate(76 362)">
    <path d="M-30-8v8M30-8v8" stroke="#2a2140" stroke-width="6"/>
    <rect x="-34" y="-84" width="68" height="70" rx="18" fill="#8f2f4b"/>
    <rect x="-36" y="-32" width="72" height="25" rx="6" fill="#a93f5b"/>
    <rect x="-48" y="-50" width="18" height="43" rx="9" fill="#bb4d66"/>
    <rect x="30" y="-50" width="18" height="43" rx="9" fill="#bb4d66"/>
  </g>
}

view Cat() {
  <g transform="translate(74 331)" fill="#f0a24a">
    <ellipse cy="-10" rx="19" ry="11"/>
    <path
      d="M-16-5q-10 4-6 18"
      fill="none"
      stroke="#f0a24a"
      stroke-width="5"
      stroke-linecap="round"
    />
    <path d="M-8-20v7M-1-21v7" stroke="#c4742b" stroke-width="2.5"/>
    <circle cx="14" cy="-20" r="10"/>
    <path d="M5-24l1-12l8 7l8-7l1 12z"/>
    <path d="M8-21h4M17-21h4" stroke="#2a2140" stroke-width="1.6" stroke-linecap="round"/>
  </g>
}

view Lamp() {
  <path d="M-20 44l-34 126H54L20 44z" fill="#fff3c9" opacity=".1"/>
  <path d="M0 0v26" stroke="#143a45" stroke-width="2"/>
  <circle cy="45" r="6" fill="#fff6c9"/>
  <path d="M-21 44q2-20 21-20t21 20z" fill="#e9b55a"/>
}

// He's drawn with his slippers at the origin.
view Neighbor(is_knocking: Bool, is_happy: Bool) {
  <g class.knocking={is_knocking}>
    <path d="M-10-26v21M12-26v21" stroke="#cfe3ee" stroke-width="11"/>
    <path d="M-27 0q0-9 12-8h11v8zM-3 0q0-9 12-8h10v8z" fill="#c4455a"/>
    <path d="M-15-92q16-7 32 1q14 30 12 69q-28 6-56 0q-5-38 12-70z" fill="#6f63b8"/>
    <path d="M-12-93L0-62L11-94z" fill="#cfe3ee"/>
    <path
      d="M-26-53q27 7 54 0M-4-49l-5 17M-4-49l4 15"
      fill="none"
      stroke="#e9b55a"
      stroke-width="4"
      stroke-linecap="round"
    />
    <NeighborHead is_happy={is_happy}/>
    <g class="broom"><Broom/></g>
    <g class="dust">
      <circle cx="-62" cy="-166" r="2"/>
      <circle cx="-40" cy="-163" r="2.5"/>
      <circle cx="-70" cy="-160" r="1.5"/>
      <circle cx="-31" cy="-168" r="1.5"/>
    </g>
  </g>
}

// His arms are part of this, so that they go up with it.
view Broom() {
  <path d="M-50-160V-44" stroke="#d9a04f" stroke-width="5" stroke-linecap="round"/>
  <path d="M-58-44h16l8 32h-32z" fill="#55d6c2"/>
  <path d="M-55-34l-3 22M-50-34v22M-45-34l3 22M-59-39h18" stroke="#22817d" stroke-width="1.5"/>
  <path
    d="M-13-84l-17-3l-16-14M12-80q-12 22-56 8"
    fill="none"
    stroke="#8578d1"
    stroke-width="11"
    stroke-linecap="round"
    stroke-linejoin="round"
  />
  <circle cx="-50" cy="-104" r="6" fill="#f2c4a0"/>
  <circle cx="-50" cy="-73" r="6" fill="#f2c4a0"/>
}

view NeighborHead(is_happy: Bool) {
  <g transform="translate(0 -108) rotate(14)">
    <circle r="18" fill="#f2c4a0"/>
    <path d="M-16-10q10-24 32-13q16 9 18 30q-6-10-16-9q-14-13-34-8z" fill="#cfe3ee"/>
    <circle cx="34" cy="10" r="5" fill="#c4455a"/>
    if is_happy {
      <path class="smile" d="M-14-2q2.5-4 5 0M-1-2q2.5-4 5 0M-12 12q7 7 14-1"/>
    } else {
      <path class="frown" d="M-16-8l7 3M-2-4l8-4M-10 15q4-3 8 0"/>
      <circle cx="-12" cy="-2" r="1.6" fill="#2a2140"/>
      <circle cx="1" cy="-1" r="1.6" fill="#2a2140"/>
    }
    <path d="M-7 5q-10-1-15 7q9 2 15-3q7 5 16 2q-6-8-16-6z" fill="#f5efe2"/>
    <ellipse cx="-8" cy="3" rx="5.5" ry="4.5" fill="#e3947c"/>
  </g>
}
