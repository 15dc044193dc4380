// What one player has seen of one boulder, by their own lamp or by being shown.
import server/store
import ./space { Cell }
import ./stone { Chart, Grain }

// Every player may have one for each boulder, so it's far smaller than a Chart. It takes the same
// room however much is in it.
pub data Notebook { grains: [[[Grain?; space.columns]; space.rows]; space.layers] }

pub Notebook is store.Row {
  version = 2
  fn upgrade(take old: NotebookV1) -> Notebook { Notebook.blank().adding(old.chart) }
}

data NotebookV1 { chart: Chart }

pub NotebookV1 is store.Row

pub fn Notebook.blank() -> Notebook {
  Notebook { grains: [[[none; space.columns]; space.rows]; space.layers] }
}

pub fn Notebook.at(self, cell: Cell) -> Grain? { @grains[cell.layer][cell.row][cell.column] }

pub fn Notebook.adding(self, chart: Chart) -> Notebook {
  claim every cell: Cell { result.at(cell) == (chart.get(cell) else @at(cell)) }

  var both = self
  for cell, grain in chart {
    invariant every other: Cell {
      both.at(other) == if _rest.has(other) { @at(other) } else { chart.get(other) else @at(other) }
    }

    both.grains[cell.layer][cell.row][cell.column] = grain
  }

  both
}

pub fn Notebook.chart(self) -> Chart {
  claim every cell: Cell { result.get(cell) == @at(cell) }

  cells = space.whole.cells()
  var chart = Chart()
  for done, cell in cells {
    invariant every other: Cell {
      chart.get(other) == if cells[..done].has(other) { @at(other) } else { none }
    }

    if @at(cell) is some(grain) { chart[cell] = grain }
  }

  chart
}
