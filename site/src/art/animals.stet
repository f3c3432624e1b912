// The six animals, each drawn in a square of 60 units.
import ../rules/tiles { Animal }

pub view AnimalArt(animal: Animal) {
  <g class="animal">
    match animal {
      :bee => <Bee/>
      :spider => <Spider/>
      :fish => <Fish/>
      :duck => <Duck/>
      :cat => <Cat/>
      :goat => <Goat/>
    }
  </g>
}

view Bee() {
  <path d="M29 24C17 14 22 3 29 6s5 10 3 18M33 24C33 8 46 4 48 11s-5 11-12 14"/>
  <path class="line" d="M21 47l-2 7M30 48v7M39 46l2 7M15 26q-1-8-7-9"/>
  <path class="solid" d="M49 32l8 4-8 3z"/>
  <ellipse cx="29" cy="35" rx="21" ry="13"/>
  <path class="solid" d="M25 22h4q4 13 0 26h-4q4-13 0-26M38 24l3 1q4 10 0 20l-3 1q4-11 0-22"/>
  <circle class="solid" cx="16" cy="33" r="1.2"/>
  <path class="line" d="M14 39q3 2 6 0"/>
}

view Spider() {
  <path class="line" d="M30 2v18M21 25l-9-11-7 6M18 30l-10-4-6 8M18 36l-10 2-3 9M21 41l-7 6v9"/>
  <path class="line" d="M39 25l9-11 7 6M42 30l10-4 6 8M42 36l10 2 3 9M39 41l7 6v9"/>
  <circle class="solid" cx="30" cy="33" r="13"/>
  <circle cx="24.5" cy="31" r="5.5"/>
  <circle cx="35.5" cy="31" r="5.5"/>
  <circle class="solid" cx="25.5" cy="32" r="0.8"/>
  <circle class="solid" cx="34.5" cy="32" r="0.8"/>
}

view Fish() {
  <path d="M42 32l15-12q-4 12 0 24zM20 20q7-13 17-8l-2 11M24 44q3 9 11 8l-1-10"/>
  <path d="M3 32C12 13 36 13 46 32 36 51 12 51 3 32z"/>
  <path class="line" d="M21 23q6 9 0 18M30 26q3 3 0 6 3 3 0 6"/>
  <circle class="solid" cx="14" cy="29" r="1.3"/>
  <circle cx="7" cy="12" r="3"/>
}

view Duck() {
  <path class="line" d="M27 48v8h-6M37 48v8h-5"/>
  <path class="horn" d="M14 13L2 17q4 6 13 4z"/>
  <path d="M17 25a11 11 0 1 1 13 2q13 5 26-5c2 18-8 27-24 27S8 36 17 25z"/>
  <path class="line" d="M26 35q7 11 19-1"/>
  <circle class="solid" cx="21" cy="15" r="1.2"/>
}

view Cat() {
  <path d="M10 26L9 7l14 9q7-2 14 0l14-9-1 19c7 16-4 26-20 26S3 42 10 26z"/>
  <path class="line" d="M30 38q0 7-6 5M30 38q0 7 6 5M14 37L2 35M14 41L3 45M46 37l12-2M46 41l11 4"/>
  <path class="line" d="M30 16v7M25 16v4M35 16v4"/>
  <path class="solid" d="M28 36h4l-2 2z"/>
  <ellipse class="solid" cx="21" cy="31" rx="1" ry="2"/>
  <ellipse class="solid" cx="39" cy="31" rx="1" ry="2"/>
}

view Goat() {
  <path class="horn" d="M21 18Q20 8 11 4q14-3 17 12M39 18q1-10 10-14-14-3-17 12"/>
  <path d="M20 20Q8 18 2 28q10 4 18-1M40 20q12-2 18 8-10 4-18-1M24 47l6 12 6-12"/>
  <path d="M30 14c16 0 13 12 9 28q-2 8-9 8t-9-8c-4-16-7-28 9-28z"/>
  <path class="line" d="M22 27h4M34 27h4M27 38l3 3 3-3M30 41v3M27 45h6"/>
}
