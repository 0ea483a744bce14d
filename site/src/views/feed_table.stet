// The rows that change the feed rate as the fish grow.
import icons { Icon }
import ../rules/design { FeedRate, FeedRow, Weight, max_feed_rows }
import ../state
import ./field { Field, Fields, read_number, repeated }

pub view FeedTable(rows: [FeedRow]) {
  <Fields title="Feed table">
    <small class="muted">"Today's feed rate holds until the fish reach a row's weight."</small>
    <div class="line muted" aria-hidden="true">
      <small>"From this weight"</small><small>"Daily feed"</small>
    </div>
    // Rows are known by their place, so that the focus stays where it is as a weight is edited. But
    // a removal moves other rows into those places, so they all start over when their number
    // changes. Otherwise a refused entry would stay behind, in the row that took its place.
    for at, row in rows key at { <Row key={rows.size} rows={rows} at={at} row={row}/> }
    if rows.size < max_feed_rows {
      <NewRow rows={rows}/>
    } else {
      <small class="muted">"The table is full, at {max_feed_rows} rows."</small>
    }
  </Fields>
}

view Row(rows: [FeedRow], at: Size, row: FeedRow) {
  <div class="line">
    <Field
      label="Row {at + 1}, from"
      unit="kg"
      amount={row.from}
      taken={rows.map(it => it.from).filter(from => from != row.from)}
      on.change={state.change(it => it.plan.feed_table[at].from = value)}
    />
    <Field
      label="Row {at + 1}, daily feed"
      unit="%"
      amount={row.rate}
      on.change={state.change(it => it.plan.feed_table[at].rate = value)}
    />
    <button
      class="ghost icon"
      aria-label="Remove row {at + 1}"
      on.click={state.change(it => _ = it.plan.feed_table.remove(at))}
    >
      <Icon name={icons.trash_2}/>
    </button>
    if row.from <= state.current.stock.weight {
      <small class="muted ignored">"This row is ignored, as it isn't above today's weight."</small>
    }
  </div>
}

view NewRow(rows: [FeedRow]) {
  var typed_from = ""
  var typed_rate = ""
  var refusal: Text? = none

  fn add() {
    from = read_number<Weight>(@typed_from) catch misfit {
      @refusal = "The weight {misfit.reason}."
      return
    }

    rate = read_number<FeedRate>(@typed_rate) catch misfit {
      @refusal = "The daily feed {misfit.reason}."
      return
    }

    if rows.any(row => row.from == from) {
      @refusal = "The weight {repeated}."
      return
    }

    state.change(it => it.plan.feed_table.push(FeedRow { from, rate }))
    (@typed_from, @typed_rate, @refusal) = ("", "", none)
  }

  <form class="line" on.submit={add()} on.input={@refusal = none}>
    <span class="input">
      <input aria-label="New row, from kg" autocomplete="off" value={edit @typed_from}/>
      <small class="muted">"kg"</small>
    </span>
    <span class="input">
      <input aria-label="New row, daily feed %" autocomplete="off" value={edit @typed_rate}/>
      <small class="muted">"%"</small>
    </span>
    <button class="small" aria-label="Add the row">"Add"</button>
    if @refusal is some(reason) {
      <small class="misfit" role="alert">"{reason} No row was added."</small>
    }
  </form>
}
