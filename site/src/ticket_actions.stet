// What she can do with a card that isn't empty.
import icons { Icon }
import ./card { Card }
import ./practice { Practice }
import ./reach { Question }

pub view TicketActions(question: Question, card: Card) {
  var is_practicing = false

  <div class="row actions">
    <button class="primary" on.click={@is_practicing = true}>
      <Icon name={icons.hand}/>"Try it at the stop"
    </button>
  </div>

  // If the day turns while she's practicing, her wait starts over with the new day's buses.
  if @is_practicing {
    <Practice key={question} question={question} card={card} on.close={@is_practicing = false}/>
  }
}
