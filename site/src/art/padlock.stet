// The form's mascot.

pub table Mood | brows: Literal                   | mouth: Literal {
  friendly     | "M29 62q7-5 14-1M57 61q7-4 14 1" | "M38 89q12 11 24 0"
  smug         | "M28 62l15 4M57 61q7-7 15-2"     | "M39 93q15 3 25-7"
  worried      | "M28 64l14-6M58 58l14 6"         | "M36 93q4-5 7 0t7 0 7 0 7 0"
  beaten       | "M28 65l14-5M58 60l14 5"         | "M39 96q11-11 22 0"
  gloating     | "M28 59l15 7M57 66l15-7"         | "M35 87h30q-2 14-15 14t-15-14z"
}

pub view Padlock(mood: Mood) {
  <svg
    class="padlock {mood.name}"
    viewBox="0 0 100 114"
    role="img"
    aria-label="A {mood.name} padlock"
  >
    <g class="shackle">
      <path d="M27 50V36a23 23 0 0 1 46 0v30"/>
      <path class="steel" d="M27 50V36a23 23 0 0 1 46 0v30"/>
    </g>
    <rect x="8" y="47" width="84" height="64" rx="17"/>
    for x in [36, 64] {
      <circle class="eye" cx={x} cy="74" r="7"/>
      <circle class="pupil" cx={x - 1} cy="74" r="1.5"/>
    }
    <path d={mood.brows}/>
    <path class="mouth" d={mood.mouth}/>
    if mood == :worried { <path class="sweat" d="M83 56q-9 14 0 14t0-14z"/> }
  </svg>
}
