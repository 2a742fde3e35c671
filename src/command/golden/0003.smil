<?xml version="1.0" encoding="utf-8"?>
<!DOCTYPE smil PUBLIC "-//W3C//DTD SMIL 1.0//EN" "http://www.w3.org/TR/REC-smil/SMIL10.dtd">
<smil>
<head>
<meta name="dc:format" content="Daisy 2.02"/>
<meta name="dc:identifier" content="C90001"/>
<meta name="ncc:timeInThisSmil" content="00:00:07.950"/>
<meta name="ncc:totalElapsedTime" content="00:00:20.545"/>
<layout><region id="txtView"/></layout>
</head>
<body>
<seq dur="7.950s">
<par endsync="last" id="par1">
  <text src="text.html#text3-1" id="text1"/>
  <audio src="dag1.wav" clip-begin="npt=22.000s" clip-end="npt=23.350s" id="audio1"/>
</par>
<seq>
<par endsync="last" id="par2">
  <text src="text.html#text3-2" id="text2"/>
  <audio src="dag1.wav" clip-begin="npt=26.000s" clip-end="npt=29.125s" id="audio2"/>
</par>
<par endsync="last" id="par3" system-required="footnote-on">
  <text src="text.html#text3-3" id="text3"/>
  <audio src="dag1.wav" clip-begin="npt=29.125s" clip-end="npt=32.600s" id="audio3"/>
</par>
</seq>
</seq>
</body>
</smil>
