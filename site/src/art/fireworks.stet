const bursts = [(110, 120), (880, 90), (300, 70), (700, 150), (510, 60)]

pub view Fireworks() {
  <svg viewBox="0 0 1000 400" preserveAspectRatio="xMidYMin slice" aria-hidden="true">
    for i, burst in bursts key i {
      <g transform="translate({burst.0} {burst.1})">
        <g class="burst" stroke="hsl({45 + i * 75} 95% 72%)" style.animation-delay="{-i * 520}ms">
          for ray in 0..18 { <path d="M 14 0 H 66" transform="rotate({ray * 20})"/> }
        </g>
      </g>
    }
  </svg>
}
