import ./recordings { Clip }

test "times are written to the millisecond" {
  list = Playlist {
    clips: [
      Clip { recording: "a.wav", start: 0, end: 1_005 },
      Clip { recording: "dag 2/ö.wav", start: 3_600_050, end: 3_600_051 },
    ],
    cues: [],
    length: 1_006,
  }

  expect text(list, "Bok", each("../ljud", "../ljud/")) == """
    #EXTM3U
    #PLAYLIST:Bok
    #EXTINF:1.005,Bok
    #EXTVLCOPT:start-time=0.000
    #EXTVLCOPT:stop-time=1.005
    ../ljud/a.wav
    #EXTINF:0.001,Bok
    #EXTVLCOPT:start-time=3600.050
    #EXTVLCOPT:stop-time=3600.051
    ../ljud/dag 2/ö.wav

    """
}

test "a # in a recording's name doesn't cut its address short" {
  list = Playlist {
    clips: [Clip { recording: "Ljud 1#01.wav", start: 0, end: 1 }],
    cues: [],
    length: 1,
  }

  expect text(list, "Bok", "..").lines().last() == "../Ljud 1%2301.wav"
}
