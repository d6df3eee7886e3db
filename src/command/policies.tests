// Which policies run, and what they do for the load.
import server/scenarios
import ./helpers { comparison, output_of, with_tool }

test "every policy that moves buckets relieves a hotspot" with scenarios {
  with_tool(() => {
    rows = comparison("--traffic hotspot --packets 10000 --window 1000 --connections 500 --work 0")
    imbalances = rows.map(row => row[1].to_float() else panic("an imbalance is a number"))
    expect rows.map(row => row[0]) == ["fixed", "heaviest", "best-fit", "patient"]
    expect imbalances[0] > 2.0 and rows[0][2] == "0"
    expect imbalances[1..].all(imbalance => imbalance < 1.3)
  })
}

test "--policy picks the policies to run" with scenarios {
  with_tool(() => {
    rows =
      comparison("--packets 50 --connections 9 --policy patient --policy fixed --policy patient")
    expect rows.map(row => row[0]) == ["fixed", "patient"]
  })
}

// Worker 0 is exactly 5% above the average in the first window, and a byte more in the second.
test "the patient policy waits until a worker is over 5% above the average" with scenarios {
  with_tool(() => {
    capture = """
      198.18.0.1 443 100.64.0.9 50002 1010
      198.18.0.1 443 100.64.0.9 50000 40
      198.18.0.1 443 100.64.0.9 50003 950
      198.18.0.1 443 100.64.0.9 50002 1011
      198.18.0.1 443 100.64.0.9 50000 40
      198.18.0.1 443 100.64.0.9 50003 949
      198.18.0.1 443 100.64.0.9 50000 500

      """

    arguments = "--replay - --usage --workers 2 --buckets 4 --window 3"
    expect output_of("{arguments} --policy best-fit --policy patient", capture) == """
      best-fit usage subscriber=100.64.0.9 connections=3 packets=7 bytes=4500
      best-fit total packets=7 bytes=4500 imbalance=1.14 moves=1 workers=2061,2439 audit=ok
      patient usage subscriber=100.64.0.9 connections=3 packets=7 bytes=4500
      patient total packets=7 bytes=4500 imbalance=1.16 moves=1 workers=2101,2399 audit=ok

      """
  })
}

test "no policy can split an elephant, but they move the other buckets away" with scenarios {
  with_tool(() => {
    arguments = "--usage --traffic elephant --seed -7 --packets 3000 --connections 8 --buckets 16 "
      + "--window 250 --cooldown 0 --work 3"
    expect output_of(arguments) == """
      fixed usage subscriber=100.64.0.0 connections=4 packets=2385 bytes=2060499
      fixed usage subscriber=100.64.0.1 connections=4 packets=615 bytes=534063
      fixed total packets=3000 bytes=2594562 imbalance=2.26 moves=0 workers=243832,1951404,399326 audit=ok
      heaviest usage subscriber=100.64.0.0 connections=4 packets=2385 bytes=2060499
      heaviest usage subscriber=100.64.0.1 connections=4 packets=615 bytes=534063
      heaviest total packets=3000 bytes=2594562 imbalance=1.98 moves=3 workers=1576218,619018,399326 audit=ok
      best-fit usage subscriber=100.64.0.0 connections=4 packets=2385 bytes=2060499
      best-fit usage subscriber=100.64.0.1 connections=4 packets=615 bytes=534063
      best-fit total packets=3000 bytes=2594562 imbalance=1.98 moves=2 workers=479047,1716189,399326 audit=ok
      patient usage subscriber=100.64.0.0 connections=4 packets=2385 bytes=2060499
      patient usage subscriber=100.64.0.1 connections=4 packets=615 bytes=534063
      patient total packets=3000 bytes=2594562 imbalance=1.98 moves=2 workers=479047,1716189,399326 audit=ok

      """
  })
}

test "nothing moves if no move could help, or none is allowed" with scenarios {
  with_tool(() => {
    for limit in ["--workers 1", "--buckets 1", "--moves 0"] {
      expect comparison("--packets 50 --window 5 --connections 9 {limit}").all(row => row[2] == "0")
    }

    expect comparison("--packets 1 --connections 1").all(row => row[1] == "3.00" and row[2] == "0")
  })
}

test "every policy charges the same from a pipe, however it moves buckets" with scenarios {
  with_tool(() => {
    capture = """
      198.18.0.1 443 100.64.0.9 50002 1400
      198.18.0.1 443 100.64.0.10 50003 700
      100.64.0.9 50005 198.18.0.1 443 100
      100.64.1.2 50001 198.18.0.1 443 600
      198.18.0.1 443 100.64.0.9 50002 1400
      198.18.0.1 443 100.64.0.10 50003 900
      198.18.0.1 443 100.64.0.9 50005 40
      198.18.0.1 443 100.64.1.2 50001 560
      100.64.0.9 50002 198.18.0.1 443 40
      100.64.0.10 50003 198.18.0.1 443 60

      """

    arguments = "--replay - --usage --workers 2 --buckets 6 --window 4 --moves 1"
    expect output_of(arguments, capture) == """
      fixed usage subscriber=100.64.0.9 connections=2 packets=5 bytes=2980
      fixed usage subscriber=100.64.0.10 connections=1 packets=3 bytes=1660
      fixed usage subscriber=100.64.1.2 connections=1 packets=2 bytes=1160
      fixed total packets=10 bytes=5800 imbalance=1.60 moves=0 workers=4640,1160 audit=ok
      heaviest usage subscriber=100.64.0.9 connections=2 packets=5 bytes=2980
      heaviest usage subscriber=100.64.0.10 connections=1 packets=3 bytes=1660
      heaviest usage subscriber=100.64.1.2 connections=1 packets=2 bytes=1160
      heaviest total packets=10 bytes=5800 imbalance=1.46 moves=2 workers=3200,2600 audit=ok
      best-fit usage subscriber=100.64.0.9 connections=2 packets=5 bytes=2980
      best-fit usage subscriber=100.64.0.10 connections=1 packets=3 bytes=1660
      best-fit usage subscriber=100.64.1.2 connections=1 packets=2 bytes=1160
      best-fit total packets=10 bytes=5800 imbalance=1.28 moves=1 workers=3680,2120 audit=ok
      patient usage subscriber=100.64.0.9 connections=2 packets=5 bytes=2980
      patient usage subscriber=100.64.0.10 connections=1 packets=3 bytes=1660
      patient usage subscriber=100.64.1.2 connections=1 packets=2 bytes=1160
      patient total packets=10 bytes=5800 imbalance=1.28 moves=1 workers=3680,2120 audit=ok

      """
  })
}
