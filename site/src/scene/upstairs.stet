// The dancer's room. Whatever moves on a hit is keyed by a count of hits, so that each new one
// starts its animation again.

pub view Upstairs(taps: Int, knocks: Int) {
  <rect width="400" height="178" fill="#f3bd73"/>
  for stripe in 0..14 {
    <rect x={stripe * 30 + 4} width="12" height="178" fill="#eeb062"/>
  }
  <rect y="166" width="400" height="10" fill="#c9824a"/>
  <path d="M160 0h50l62 176H98z" fill="#fff3c9" opacity=".4"/>
  <NightWindow/>
  <g key={knocks} class.jolted={knocks > 0}><Gramophone/></g>
  <g transform="translate(185 176)"><Dancer key={taps} taps={taps}/></g>
}

view NightWindow() {
  <g transform="translate(22 26)">
    <rect width="72" height="92" rx="3" fill="#232554" stroke="#fff0d2" stroke-width="5"/>
    <path d="M56 12a12 12 0 1 0 8 20a10 10 0 0 1-8-20z" fill="#fff6c9"/>
    <path d="M3 89V66h12V56h14v18h12V62h15v9h13v18z" fill="#14152b"/>
    <path d="M19 62h4v4h-4zM46 68h4v4h-4zM7 73h4v4H7zM60 77h4v4h-4z" fill="#ffb547"/>
    <path d="M36 0v92M0 46h72" stroke="#fff0d2" stroke-width="3"/>
    <path d="M-10-8h24q0 48-18 66l4 44h-10z" fill="#c4455a"/>
    <path d="M-14-8H86" stroke="#7a4a35" stroke-width="4" stroke-linecap="round"/>
  </g>
}

view Gramophone() {
  <g transform="translate(338 176)">
    <path
      d="M-22-42l-5 42M22-42l5 42M-28-43h56"
      stroke="#7a4a35"
      stroke-width="5"
      stroke-linecap="round"
    />
    <rect x="-20" y="-62" width="40" height="17" rx="2" fill="#8f2f4b"/>
    <rect x="-17" y="-66" width="30" height="4" rx="2" fill="#2a2140"/>
    <path d="M16-62q8-20-6-30" fill="none" stroke="#a8672b" stroke-width="5"/>
    <path d="M13-93q-16-12-21-38l-24 42q24-9 42 1z" fill="#c4812f"/>
    <ellipse
      cx="-20"
      cy="-110"
      rx="9"
      ry="24"
      transform="rotate(30 -20 -110)"
      fill="#7a4a35"
      stroke="#ffdf94"
      stroke-width="2"
    />
  </g>
}

// She's drawn with her feet at the origin, and turns the other way on each tap.
view Dancer(taps: Int) {
  <ellipse cy="-1" rx="34" ry="3" fill="#7a4a35" opacity=".4"/>
  <g transform="scale({if taps % 2 == 0 { 1 } else { -1 }} 1)">
    <g class.stepping={taps > 0}>
      <path class="limb leg" d="M-4-66L-9-36L-6-8"/>
      <Shoe x={-6} facing={-1}/>
      <g class="kick">
        <path class="limb leg" d="M5-66L22-40L27-8"/>
        <Shoe x={27} facing={1}/>
      </g>
      <g class="body">
        <path class="limb arm" d="M-8-101L-29-88L-48-97"/>
        <path class="limb arm" d="M8-101L31-108L42-129"/>
        <path d="M-9-78L-25-52q25 12 50 0L9-78z" fill="#c4334f"/>
        <path
          d="M-24-53q24 12 48 0"
          fill="none"
          stroke="#fff0d2"
          stroke-width="3"
          stroke-dasharray="2 3"
        />
        <path d="M-11-105q11-4 22 0L8-77H-8z" fill="#2a2140"/>
        <path d="M-5-107H5L0-86z" fill="#fff8ea"/>
        <path d="M-6-108v7L6-108v7z" fill="#c4334f"/>
        <DancerHead/>
      </g>
    </g>
  </g>
}

view Shoe(x: Int, facing: Int) {
  <g transform="translate({x} 0) scale({facing} 1)">
    <path d="M-5-11h9q3 5 11 6q3 1 3 4H-5z" fill="#fff8ea"/>
    <path d="M9-7q9 1 9 6v1H9zM-5-4h6V0h-6z" fill="#2a2140"/>
  </g>
}

view DancerHead() {
  <g transform="translate(0 -122) rotate(-7)">
    <path d="M-17 9q-3-26 17-26t17 26q-17 7-34 0z" fill="#2a2140"/>
    <ellipse cy="1" rx="12" ry="13.5" fill="#b9744d"/>
    <path d="M-13-3q2-13 13-13t13 13q-9-1-14-7q-4 6-12 7z" fill="#2a2140"/>
    <path
      d="M-8 2q2.5-3 5 0M3 2q2.5-3 5 0"
      fill="none"
      stroke="#2a2140"
      stroke-width="1.5"
      stroke-linecap="round"
    />
    <path d="M-5 6.5q5 8 10 0z" fill="#fff8ea" stroke="#9c2440" stroke-width="1.2"/>
    <path d="M-11-15l-2-19h26l-2 19z" fill="#2a2140"/>
    <path d="M-11.5-20h23l-.5 5h-22z" fill="#c4334f"/>
    <path d="M-19-14h38" stroke="#2a2140" stroke-width="3.5" stroke-linecap="round"/>
  </g>
}
