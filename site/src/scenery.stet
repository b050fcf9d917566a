// The art behind each balloon, on the sheet that panel.stet describes. It shows where the voice is
// coming from.
import ./house_style { Treatment }

table Mouth | path: Str {
  closed    | "M6,14 Q11,16 15,13 Q11,15 6,14"
  talking   | "M5,11 Q11,13 16,10 Q14,19 9,18 Q6,16 5,11"
  round     | "M11,11 a3,4 0 1 0 0.1,0"
  wide      | "M3,10 L16,8 Q15,20 8,20 Q3,19 3,10"
}

pub view Scenery(treatment: Treatment) {
  <g class="scenery">
    match treatment {
      :off_panel | :off_panel_burst | :off_panel_song => <Listener/>
      :speech => <Speaker mouth={:talking}/>
      :whisper | :song => <Speaker mouth={:round}/>
      :burst => <Speaker mouth={:wide}/>
      :cloud => <Speaker mouth={:closed}/>
      :telepathy => {
        <Listener/>
        <path d="M146,244 q9,8 10,20 M157,234 q13,12 14,28 M58,244 q-9,8 -10,20 M47,234 q-13,12 -14,28"/>
      }
      :distant => <Hills/>
      :muffled => <Door/>
      :radio => <Radio/>
      :inner_voice => <Desk/>
      :caption => <Skyline/>
    }
  </g>
}

view Speaker(mouth: Mouth) {
  <g transform="translate(102 266)">
    <path class="dark" d="M-31,22 Q-40,-33 0,-33 Q35,-33 29,20 Q0,30 -31,22"/>
    <path class="red" d="M-48,60 Q-45,33 -11,30 H13 Q45,33 48,60"/>
    <Face mouth={mouth}/>
    <path class="dark" d="M-22,6 Q-26,-28 2,-27 Q27,-26 25,-6 Q9,-8 3,-17 Q-5,-3 -22,6"/>
  </g>
}

view Listener() {
  <g transform="translate(102 266)">
    <path class="green" d="M-48,60 Q-45,33 -11,30 H13 Q45,33 48,60"/>
    <Face mouth={:closed}/>
    <path class="skin" d="M-14,-1 a6,7 0 1 0 0,11"/>
    <path class="green" d="M-19,-7 Q-22,-30 2,-30 Q22,-30 24,-14 L38,-9 Q10,-12 -19,-7"/>
  </g>
}

view Face(mouth: Mouth) {
  <path class="skin" d="M-6,18 V31 Q2,40 10,31 V18"/>
  <ellipse class="skin" cx="4" cy="2" rx="21" ry="24"/>
  <path class="eyes" d="M4,-1 v3 M17,-2 v3"/>
  <path class="dark" d={mouth.path}/>
}

view Hills() {
  <path class="pale" d="M-5,290 L70,248 112,272 176,236 250,282 310,252 405,296 V325 H-5 Z"/>
  <path d="M156,247 l12,9 9,-8 11,11 9,-9"/>
  <path class="green" d="M-5,300 Q80,278 170,304 Q290,282 405,306 V325 H-5 Z"/>
}

view Door() {
  <path class="wood" d="M262,325 V120 H382 V325"/>
  <path d="M278,136 h88 v84 h-88 Z M278,325 V292 h88 V325"/>
  <circle class="pale" cx="362" cy="256" r="8"/>
  <Listener/>
}

view Radio() {
  <path d="M362,264 L384,214"/>
  <rect class="red" x="294" y="264" width="88" height="62" rx="9"/>
  <circle class="pale" cx="322" cy="293" r="18"/>
  <path d="M311,285 h22 M308,293 h28 M311,301 h22"/>
  <rect class="pale" x="349" y="276" width="23" height="12" rx="2"/>
  <circle class="dark" cx="361" cy="303" r="5"/>
  <Listener/>
}

view Desk() {
  <path class="wood" d="M-5,304 H405 V325 H-5 Z"/>
  <path class="red" d="M84,268 h38 v24 q0,12 -12,12 h-14 q-12,0 -12,-12 Z"/>
  <path d="M122,274 q16,0 14,11 q-2,9 -14,8 M97,259 q-7,-8 0,-14 q6,-6 0,-13 M110,259 q-7,-8 0,-14"/>
  <path class="pale" d="M208,304 l8,-18 q28,-12 52,2 q24,-14 52,-2 l8,18 Z M268,288 v16"/>
}

view Skyline() {
  <circle class="red" cx="296" cy="270" r="32"/>
  <path
    class="dark"
    d="M-5,284 H34 V258 H72 V292 H98 V246 L118,228 138,246 V278 H176 V264 H222 V296 H258 V280 H310 V292 H334 V252 H372 V276 H405 V325 H-5 Z"
  />
  <path
    class="windows"
    d="M46,270 v8 M60,288 v8 M118,254 v10 M190,276 v8 M207,276 v8 M346,264 v8 M360,284 v8"
  />
}
