# Reviews

## 2027-01-09, of c633695

**No bug was found.** All of this was tried on the built page, in Chromium.

- 10,500 random changes of place, walk, day, side, trip, stop and picked line, with no reload, beside a new model written from README.md. The signs, rides, totals, look-alikes, lists of stops, tips, board, the lines on the chart and the map, and the copy's numbers all agreed.
- 846 boardings in "Try it at the stop", on both trips. Each verdict and her own score agreed with the model, as did the reminder's signs.
- The 60 questions with the tallest cards, by an estimate, printed to PDF on A4 and on Letter. Each took one sheet. The print styles were also looked at in dark mode.
- All 60 different folded cards, and their reminders, on a phone that's 320 pixels wide. None overflowed.
- Garbled addresses, walks between the slider's steps, fast dragging of the slider, double clicks, the keyboard, and midnight in São Paulo during a wait at the stop.

### For the owner to decide

None of these breaks a rule in README.md.

1. **She isn't told when a little more walking would save a lot.** `/?to=observatory&day=sunday&walk=450` gives a card of 59.0 min, and no tip. At 500 m it's 33.3 min, and the whole way on foot is 21 min. A longer walk is suggested only when there's no card at all.
2. **A card for coming back can say "Any 673" and also "Don't be fooled by 673G".** See `/?to=library&day=weekday&walk=450&trip=back&stop=fabrica`. Rule 6 allows it, since 673G leaves Fábrica with another heading. But a rider who remembers just "any 673" could board it heading for Ladeira, away from the square, and the copy doesn't name it. It's the only stop where this happens, on all three days.
3. **The card folds less often than TICKET.md asks.** `/?to=beach&day=weekday` shows 875X and 875A apart under Orla. This is README.md's open question, and still needs an answer.
4. **There are only eight colors, so a long card's colors don't pick out a route on the map.** In `/?to=theater&day=sunday&walk=500`, the A and the C under "Any 875" are the same teal. Going there, on the side that's chosen for her, 236 of the 804 questions that have a card get more than eight lines.
5. **The tip to cross can show no gain.** In `/?to=botanical_garden&day=sunday&walk=1000&side=hills`, her card takes 28.2 min, and the tip says that the other side "takes 28.2 min". It's quicker only before rounding.
6. **The 1,000 simulated waits sometimes put the card behind another habit,** by 0.1 min, just after "Luck decides any one wait". That happened in 6 of the 846 boardings. Three of the six were at `/?to=botanical_garden&day=saturday&walk=700&trip=back&stop=jardim`.

### What's called proved

Coming back, "each bus is counted once" is proved of `card_back`, but the claims of `stop_cards`, which the page uses, don't pass that on. In a scratch copy, a `stop_card` that counted the card's buses twice still passed `stet prove` on stop_card.stet and back_proofs.stet. Four tests in stop_card.tests caught it. The committed code counts them once.

## 2027-01-09, a second review, of e96972b

**No bug was found.** This looked where the review above didn't. It was all tried in Chromium, and nearly all on the site that `stet release` writes.

- The details of each of the forty lines, for all 2,280 questions going there, and for every place, day and listed stop coming back. In all 104,200, the title, the reason, the list of stops and the route on the map agreed with a new model.
- 1,603 charts, with 12 presses of the ticks and habits on each. The running totals, the cutoff, the captions, the pressed habit and the sentence about her choice agreed too.
- The map by touch and by mouse: every pin on nine sizes of screen, pinching, panning, a drag that starts on a pin, and scrolling past it.
- Nine locales, some with other calendars or digits, each in five time zones. The day was always the right one.
- Copying and then pasting from a site on plain HTTP. Printing from a phone with the wait at the stop and a toast open. Leaving the page and coming back, and a shared link with a tracking parameter.
- Widths from 320 to 2,560 pixels, a phone on its side, larger text, high contrast, and a processor that's six times slower.

### For the owner to decide

The card was right in each of these. The first three need a setting that isn't the browser's default.

1. **In high contrast (forced colors), much of the chart and the board is lost.** At `/?to=beach&day=weekday`, the pressed habit, "The card 28.9 min", is white on pale green, or black on dark green, and can't be read. The bars and the cutoff line vanish. On the board and in its key, "on your card", "too slow" and "won't get you there" look the same.
2. **The tallest cards can take two sheets.** `/?to=library&day=weekday&walk=1000` does on A4 and on Letter, either in landscape or with the browser's text at 24 px. Upright, with text at 16 or 20 px, it takes one. README.md promises one sheet, and names no condition.
3. **With text at 24 px, the page is wider than a phone.** `/?day=weekday` is 437 pixels wide on a screen of 360, so she has to scroll sideways for the end of the form.
4. **On a zoomed map, Tab goes to pins that are out of sight.** After "Zoom in" twice and a short drag, 18 of the 20 were. The map doesn't follow the focus, or the place that Enter then picks.
5. **A pin can cover part of the name of her stop.** At `/?to=mall&day=weekday&walk=450` on a phone, "Terminal Oeste" runs under the pin, and off the map's edge. At 1,000 m on a wide screen, the label "Escola de Samba" overlaps "Olaria".
6. **`/index.html` says "There's nothing at this address."** That matters only if a host or a link uses that name for the page.
