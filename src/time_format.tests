test clock_time {
  0          => "0:00:00.000"
  59_999     => "0:00:59.999"
  36_061_005 => "10:01:01.005"
}
