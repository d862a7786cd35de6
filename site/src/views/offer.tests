fn terms(feature: Feature, wished: Int, accepted: Int) -> Text {
  asked = request(feature, measure(feature, accepted))
  "{asked}. {consequence(feature, Concession { wished, accepted })}"
}

expect terms(:processor, 3, 2).starts_with("Settle for a capable processor. A fast one would")
expect terms(:graphics, 3, 2).contains("dedicated graphics. You'd turn down settings that high-end")
expect terms(:memory, 21, 16).contains("16 GB of memory. That's 5 GB short of 21 GB,")
expect terms(:storage, 1260, 1000).contains("1 TB of storage. The other 260 GB would")
expect terms(:battery, 11, 8).starts_with("Plug in after 8 hours. You wanted 11 hours,")
expect terms(:screen, 16, 14).contains("a 14-inch screen. There's less room than on the 16-inch")
