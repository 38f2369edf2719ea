import ./card { Card }
import ./family { letter_of }
import ./sign { Sign, line_color }

// A sign such as "Any 875", over the letter, the ride and the color of each of its lines. `ranks`
// are their places on the card.
pub view FamilySign(family: Str, ranks: [Int], card: Card) {
  <span class="family">
    <Sign number="Any {family}"/>
    " "
    <span class="letters">
      for rank in ranks {
        ride = card.flagged[rank]
        <small style.border-top-color={line_color(rank)}>
          <b>{letter_of(ride.number)}</b> " {ride.riding} min "
        </small>
      }
    </span>
  </span>
}
