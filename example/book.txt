title Fyren på Måsskär
author Karin Exempel
identifier C90001
language sv
publisher Exempelbiblioteket
date 2026-11-30

page 5
h1 k1 Överfarten
s k1-1 Båten lade ut från Dalarö i gryningen.
s k1-2 Vi hade två distansminuter kvar när dimman kom.
note n1 En distansminut är 1 852 meter.
page 6
s k1-3 Ingen av oss sade något.

page 7
h1 k2 Ön
s k2-1 Fyrvaktaren väntade på bryggan.
h2 k2a Tornet
s k2-2 Trappan hade nittiotvå steg.
note n2 Tornet byggdes om 1887.
