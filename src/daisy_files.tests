import ./book { Sentence }
import ./recordings { Clip }

test escaped {
  `Salt & <"sill">`     => "Salt &amp; &lt;&quot;sill&quot;&gt;"
  "&amp; ]]> å\tö"      => "&amp;amp; ]]&gt; å&#9;ö"
  "\u{fffe}a\u{ffff}😀" => "\u{fffd}a\u{fffd}😀"
}

test meta_time {
  0           => "00:00:00.000"
  36_061_005  => "10:01:01.005"
  360_000_000 => "100:00:00.000"
}

test "a recording's name becomes a relative URL" {
  par = Par {
    sentence: Sentence { id: "a", role: :body, text: "A." },
    clip: Clip { recording: `c:dag 1/Ljud #1?%41&"\ö.MP3`, start: 0, end: 1 },
    has_note: false,
  }

  expect par_element(par, 1, 0).contains(`src="c%3Adag%201/Ljud%20%231%3F%2541%26%22%5C%C3%B6.MP3"`)
}
