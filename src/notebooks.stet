// What each player has seen of each boulder, by their own lamp or by being shown. This is a part of
// state so that the table of notebooks can stay private.
part of state

// Removing a row takes about a kilobyte until the change is saved, and other changes wait for it.
const notebooks_per_sweep = 500

// Every player may have one for each boulder, so it's far smaller than a Chart. It takes the same
// room however much is in it.
pub data Notebook { grains: [[[Grain?; space.columns]; space.rows]; space.layers] }

pub Notebook is store.Row {
  version = 2
  fn upgrade(take old: NotebookV1) -> Notebook { Notebook.blank().adding(old.chart) }
}

data NotebookV1 { chart: Chart }

pub NotebookV1 is store.Row

pub fn Notebook.blank() -> Notebook {
  Notebook { grains: [[[none; space.columns]; space.rows]; space.layers] }
}

pub fn Notebook.at(self, cell: Cell) -> Grain? { @grains[cell.layer][cell.row][cell.column] }

pub fn Notebook.adding(self, chart: Chart) -> Notebook {
  claim every cell: Cell { result.at(cell) == (chart.get(cell) else @at(cell)) }

  var both = self
  for cell, grain in chart {
    invariant every other: Cell {
      both.at(other) == if _rest.has(other) { @at(other) } else { chart.get(other) else @at(other) }
    }

    both.grains[cell.layer][cell.row][cell.column] = grain
  }

  both
}

pub fn Notebook.chart(self) -> Chart {
  claim every cell: Cell { result.get(cell) == @at(cell) }

  cells = space.whole.cells()
  var chart = Chart()
  for done, cell in cells {
    invariant every other: Cell {
      chart.get(other) == if cells[..done].has(other) { @at(other) } else { none }
    }

    if @at(cell) is some(grain) { chart[cell] = grain }
  }

  chart
}

// ## The yard's notebooks

pub fn State.remember(edit self, name: Name, boulder: BoulderId, lit: Chart) {
  @notebooks.put((boulder, name), @notes(name, boulder).adding(lit))
}

fn State.notes(self, name: Name, boulder: BoulderId) -> Notebook {
  @notebooks.get((boulder, name)) else Notebook.blank()
}

// All that a viewer may know of a boulder. `viewer` is none for a guest.
pub fn State.chart_for(self, viewer: Name?, boulder: BoulderId) -> Chart {
  claim if @has_true_notes() and @boulders.row(boulder) is some(real) {
    every cell, grain in result { grain == real.true_grain(cell) }
  }

  exposed = @boulder(boulder).exposed
  if viewer is some(name) { stone.overlay(exposed, @notes(name, boulder).chart()) } else { exposed }
}

// The cells that `look` shows a player, and none from the rest of the piece's boulder.
pub fn State.seen_of(self, name: Name, piece: Piece) -> Chart {
  claim every cell: Cell {
    result.get(cell)
      == if piece.region.contains(cell) { @chart_for(name, piece.boulder).get(cell) } else { none }
  }

  @chart_for(name, piece.boulder).filter((cell, _) => piece.region.contains(cell))
}

// A boulder that has left the yard, but that someone still has a notebook on.
pub fn State.unswept_boulder(self) -> BoulderId? {
  claim if result is some(boulder) { @boulders.row(boulder) is none }

  var passed: BoulderId? = none
  loop {
    (boulder, _) = try @notebooks.all().after(passed).limit(1).keys().first()
    if not @boulders.has(boulder) { return boulder }
    passed = boulder
  }
}

// Drops some of the notebooks on a boulder that has gone. There may be too many for one change.
pub fn State.sweep(edit self) {
  boulder = @unswept_boulder() else return
  _ = @notebooks.remove_range(:under(boulder), notebooks_per_sweep)
}

// ## What the claims on notebooks mean

// Each notebook has only what's really in its boulder. Every change keeps this true as well.
pub spec fn State.has_true_notes(self) -> Bool {
  every key: (BoulderId, Name) {
    if @notebooks.row(key) is some(notebook) {
      Int(key.0) <= @boulders_made
        and if @boulders.row(key.0) is some(boulder) {
          every cell: Cell {
            notebook.at(cell) is none or notebook.at(cell) == boulder.true_grain(cell)
          }
        }
    }
  }
}

// Nobody has forgotten a cell of a boulder that's still in the yard.
pub spec fn State.remembers(self, before: State) -> Bool {
  every key: (BoulderId, Name) {
    if @boulders.row(key.0) is not none and before.notebooks.row(key) is some(was) {
      @notebooks.row(key) is some(now)
        and every cell: Cell { was.at(cell) is none or now.at(cell) is not none }
    }
  }
}

pub spec fn State.has_same_notes(self, before: State) -> Bool {
  identical(@notebooks, before.notebooks)
}

pub spec fn State.has_same_notebook(self, other: State, name: Name, boulder: BoulderId) -> Bool {
  identical(@notebooks.row((boulder, name)), other.notebooks.row((boulder, name)))
}

// What a player's notebook says of a cell.
pub spec fn State.noted(self, name: Name, boulder: BoulderId, cell: Cell) -> Grain? {
  (try @notebooks.row((boulder, name))).at(cell)
}
