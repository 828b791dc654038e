import ./samples { at, beach }

test "the chart shows reports, pencil marks, and ink over pencil" {
  var chart = Chart { level: :bath, harbor: beach("D2", :east) }
  chart.reports.set(at("A3"), :lands(beach("B4", :south), 12))
  chart.reports.set(at("B1"), :circles)
  chart.pencil.set(at("A3"), :east)
  chart.pencil.set(at("D2"), :west)
  chart.ink.set(at("D2"), :east)
  expect draw_chart(chart) == """
               A       B       C       D
              #1      #2      #3      #4
           ┌───────┬───────┬───────┬───────┐
    1  #16 │       │       │       │       │ #5
           │       │circles│       │       │
           ├───────┼───────┼───────┼───────┤
    2  #15 │       │       │       │  [→]  │ #6 HARBOR
           │       │       │       │       │
           ├───────┼───────┼───────┼───────┤
    3  #14 │   →   │       │       │       │ #7
           │#11 12d│       │       │       │
           ├───────┼───────┼───────┼───────┤
    4  #13 │       │       │       │       │ #8
           │       │       │       │       │
           └───────┴───────┴───────┴───────┘
              #12     #11     #10     #9
    """
}
