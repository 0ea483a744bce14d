// Fields for numbers, which take their range from the number's own type.
import json { Json }
import ../notices

pub data Misfit { reason: Text }

pub const repeated = "is already in the table"

// JSON's reader holds a number to its type's `where`, and says what's wrong in plain words.
pub fn read_number<T: Json + Owned>(typed: Str) -> T fails Misfit {
  // Only an optional can be left blank.
  if typed.is_blank() and json.try_decode<T>("null") is some(nothing) { return nothing }

  (whole, fraction) = typed.trim().cut('.')
  digits = whole.replace(",", "").replace("−", "-")

  // A comma may only group thousands, so that 1,5 is never taken for 15.
  if whole.has(',') and digits.to_int()?.with_commas() != whole {
    fail Misfit { reason: "must use a point for decimals" }
  }

  spelled = if fraction is some(places) { "{digits}.{places}" } else { digits }
  number = spelled.to_float() else fail Misfit { reason: "must be a number" }
  plain = "{number}"
  json.decode<T>(plain.strip_suffix(".0") else plain) catch e { fail Misfit { reason: "{e}" } }
}

// `blank` says what it means to leave an optional amount out. `taken` has the amounts in the other
// rows of a table, which can't be repeated.
pub view Field<T: Json + Owned + Copy + Equal>(
  label: Str,
  unit: Str,
  amount: T,
  blank: Str = "",
  taken: [T] = [],
  on.change: T,
) {
  live written = json.encode(amount).replace("null", "")

  // An entry that was refused stays in the field, with the reason.
  var refused: (Text, Text)? = none

  live in_use = if @written.is_empty() { "taking it as blank" } else { "using {@written}" }

  // The click that finishes an entry may also take the reason off the screen, before it's read. So
  // a notice takes over if the amount changes, or the field goes.
  fn hand_over_refusal(adverb: Str) {
    (_, reason) = @refused.take() else return
    notices.show("{label} {reason}. The page is {adverb} {@in_use}.", :warning)
  }

  task report_on_change {
    restart on amount

    hand_over_refusal("now")
  }

  task report_on_leaving {
    on_exit(() => hand_over_refusal("still"))
    await until false
  }

  fn enter(typed: Str) {
    @refused = none
    number = read_number<T>(
      if typed.trim().equals_no_case_ascii(blank) { "" } else { typed }
    ) catch misfit {
      @refused = (typed, misfit.reason)
      return
    }

    if taken.has(number) { @refused = (typed, repeated) } else { on.change(number) }
  }

  <label>
    <span>{label}</span>
    <span class="input" data-unit={unit}>
      <input
        autocomplete="off"
        aria-invalid={@refused is not none}
        value={if @refused is some((typed, _)) { typed } else { @written }}
        placeholder={blank}
        on.change={enter(value)}
      />
    </span>
  </label>
  if @refused is some((_, reason)) {
    <small class="misfit" role="alert">"This {reason}. The page is still {@in_use}."</small>
  }
}

pub view Fields(title: Str, children: view()) {
  <fieldset><legend>{title}</legend> children()</fieldset>
}
