import ../rules/step { Happening }

// Marks the square where something has just happened. `age` runs from 0 to 1.
pub view Flash(what: Happening, age: F64) {
  live color: Literal = match what {
    :stick => "#ffc61a"
    :knock => "#e4573f"
    :nap => "#e2718a"
    :serve | :fall => "#4c86d0"
  }

  if what != :fall {
    <g stroke={@color} stroke-width={10.0 * (1.0 - age)}>
      for ray in 0..10 {
        <path d="M0 {40.0 + 50.0 * age} v{24.0 * (1.0 - age)}" transform="rotate({ray * 36})"/>
      }
    </g>
  }
}
