import ./chart

fn staying(text: Str) -> Text { outcome(chart.sky(text), :hold) }

expect staying("A...<....... ............ ............") == "Stay: you meet no moons."

expect staying("...A<....... ..o......... ............")
  == "Stay: Amber drops, and a plain moon is lifted."

expect staying("............ oo..<....... ............") == "Stay: 2 plain moons drop."

expect staying("............ .BoA<....... C.D.........")
  == "Stay: Amber, Beryl and a plain moon drop, and Cobalt and Dahlia are lifted."
