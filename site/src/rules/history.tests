import ./samples { Sample }

test "a replaced loop comes back after thousands of changes, from this tab or another" {
  is_mine = each(false, true)
  var history = History(Sample.grow_out.design()), design = Sample.nursery.design()
  history.replace(design)
  for fish in 1..=3000 {
    design.stock.fish = fish
    if is_mine { history.change(design) } else { history.follow(design) }
  }

  for _ in 0..=3000 { history.undo() }

  expect history.present == Sample.grow_out.design() and not history.can_undo()
}

test "a change that changes nothing is no step, and a real one ends what Redo had" {
  var history = History(Sample.grow_out.design())
  history.change(Sample.nursery.design())
  history.undo()
  history.change(Sample.grow_out.design())
  expect history.can_redo() and not history.can_undo()
  history.change(Sample.broodstock.design())
  expect history.can_undo() and not history.can_redo()
}
