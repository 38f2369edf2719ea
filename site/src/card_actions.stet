// What she can do with a card that isn't empty.
import icons { Icon }
import widgets/toasts
import ./answer { Answer }
import ./copier { Copier }
import ./explain { card_as_text }
import ./practice { Practice }
import ./printer { Printer }

pub view CardActions(answer: Answer) {
  var is_practicing = false

  <div class="row">
    <button class="primary" on.click={@is_practicing = true}>
      <Icon name={icons.hand}/>"Try it at the stop"
    </button>
    <button class="ghost" on.click={copy_card(card_as_text(answer))}>
      <Icon name={icons.copy_icon}/>"Copy"
    </button>
    <button class="ghost" on.click={Printer.print()}><Icon name={icons.printer}/>"Print"</button>
  </div>

  // If the day turns while she's practicing, her wait starts over with the new day's buses.
  if @is_practicing {
    <Practice
      key={(answer.question, answer.origin)}
      answer={answer}
      on.close={@is_practicing = false}
    />
  }
}

action copy_card(text: Text) {
  skip if running

  if await Copier.write(text) is :copied {
    toasts.show("Your card is copied, ready to paste in a message.", kind: :success)
  } else {
    toasts.show("This browser wouldn’t copy the card. You can print it instead.", kind: :error)
  }
}
