import ./scenario { parse }
import ./simulation { Settings, play }

const sample = """
  switch a machines=3
  job x size=2 limit=6
  crash a.2 at=6 for=2
  cut a.3 at=2 for=4
  """

test "a gang stalls when a member crashes, and starts again together" {
  plot = parse(sample)
  expect draw(plot, play(plot), 80) == """
    Timeline (1 tick a column)
         |0        |10       |20
    a.1  aaaAAAaaaaaaaaAAAAAAa.
    a.2  aaaAAA##aaaaaaAAAAAAa.
    a.3  ..~~~~................
    {legend}

    """
}

test "a column shows what took most of its time" {
  plot = parse(sample)
  expect draw(plot, play(plot), 8).contains("a.2  aA#aaAA.\na.3  .~......\n")
}

test "the table tells where each job had got to" {
  plot = parse(sample + "\njob y size=3 limit=1\njob z size=1 limit=1 at=99")
  expect job_table(plot, play(plot, Settings { until: 15 })) == """
       Job  Submitted  Launches  Last start  Ended  Result
    A  x            0         2          13      -  under way
    B  y            0         0           -      -  waiting
    C  z           99         0           -      -  not submitted

    """
}

test "a job whose launch has failed is shown as waiting" {
  plot = parse(sample)
  expect job_table(plot, play(plot, Settings { until: 10 })).ends_with("-  waiting\n")
}
