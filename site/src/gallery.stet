// The arcade around the foot of the dome, with a niche for each singer.
import ./conductor
import ./round { Choir, choir_count }
import ./voices { Chord, Syllable, voices_per_choir }
import ./words { numeral }

const degrees_per_niche = 8

// A choir is drawn upright at the bottom of the dome, and then turned to its own place.
pub view Gallery(choir: Choir, chord: Chord) {
  turn = choir * 360 / choir_count

  <g class="gallery choir-{choir} {conductor.presence_of(choir).name}" transform="rotate({turn})">
    for seat in 0..voices_per_choir {
      <g transform="rotate({(voices_per_choir / 2 - seat) * degrees_per_niche}) translate(0 476)">
        <Singer syllable={chord[choir * voices_per_choir + seat]?.syllable}/>
      </g>
    }
    // On the upper rim a numeral would be upside down, so it's turned about its own middle.
    <text y="493" transform={if 90 < turn < 270 { "rotate(180 0 488)" } else { none }}>
      {numeral(choir)}
    </text>
  </g>
}

view Singer(syllable: Syllable?) {
  <g class="singer" data-syllable={syllable?.name}>
    <path class="niche" d="M-27 0-25-33A25 25 0 0 1 25-33L27 0Z"/>
    <g class="figure">
      <circle class="halo" cy="-36" r="15"/>
      <path class="robe" d="M-18 0C-17-16-13-24 0-26 13-24 17-16 18 0Z"/>
      <path class="book" d="M0-12-11-16-11-6 0-2 11-6 11-16Z"/>
      <circle class="head" cy="-35" r="10"/>
      <path class="eyes" d="M-6.5-38q2.2 2 4.5 0M2-38q2.2 2 4.5 0"/>
      <ellipse class="mouth" cy="-30.5" rx="2.4" ry="3.2"/>
    </g>
  </g>
}
