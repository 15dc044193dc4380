test "a notebook that was saved as a chart keeps just its cells" (chart: Chart) {
  expect Notebook.upgrade(NotebookV1 { chart }).chart() == chart
}
