const line_colors: List<Literal> = [
  "#e5383b", "#1d7fe0", "#12a150", "#a245d6", "#f07b0c", "#00a6b2", "#e0459b", "#8a9a12",
]

// The color that ties a line on the card to its route on the map. `rank` is its place on the card.
pub fn line_color(rank: Int) -> Literal { line_colors[rank % line_colors.size] }

// A line's number, as it glows on the front of a bus.
pub view Sign(number: Str, stripe: Literal = "transparent") {
  <span class="sign" style.border-bottom-color={stripe}>{number}</span>
}
