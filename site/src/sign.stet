// A line's number, as it glows on the front of a bus.
pub view Sign(number: Str) { <span class="sign">{number}</span> }
