// The laptops on sale. Every maker, model and price is made up.
import ./laptops { Finish, Laptop, Price, Specs, Upgrade }

pub const catalog: List<Laptop> = Model.all.map(laptop)

// The units are those of features.stet.
table Model | cpu: Int | gpu: Int | ram: Int | disk: Int | hours: Int | inches: Int | weight: u8
    | price: Price {
  sprout_12  | 1 | 1 | 8  | 128  | 10 | 12 | 26 | 329
  sprout_15  | 1 | 1 | 8  | 256  | 7  | 15 | 41 | 399
  campus_14  | 2 | 1 | 8  | 256  | 9  | 14 | 33 | 549
  flip_13    | 1 | 1 | 8  | 256  | 9  | 13 | 31 | 579
  hearth_17  | 2 | 1 | 8  | 512  | 6  | 17 | 54 | 649
  ledger_15  | 2 | 1 | 16 | 256  | 8  | 15 | 38 | 729
  wren_13    | 2 | 1 | 8  | 256  | 13 | 13 | 24 | 849
  spark_15   | 2 | 2 | 8  | 512  | 5  | 15 | 50 | 849
  tinker_14  | 2 | 1 | 16 | 512  | 9  | 14 | 32 | 899
  sketch_14  | 2 | 1 | 16 | 256  | 10 | 14 | 30 | 1049
  tern_14    | 2 | 1 | 16 | 512  | 18 | 14 | 28 | 1149
  heron_16   | 2 | 1 | 16 | 512  | 14 | 16 | 29 | 1349
  blaze_16   | 3 | 2 | 16 | 512  | 6  | 16 | 55 | 1249
  studio_14  | 3 | 1 | 16 | 512  | 12 | 14 | 34 | 1399
  dart_14    | 3 | 2 | 16 | 1000 | 8  | 14 | 36 | 1549
  falcon_13  | 3 | 1 | 16 | 512  | 12 | 13 | 26 | 1499
  easel_16   | 3 | 2 | 16 | 512  | 8  | 16 | 46 | 1849
  studio_16  | 3 | 2 | 32 | 1000 | 12 | 16 | 45 | 2099
  anvil_16   | 4 | 1 | 32 | 1000 | 7  | 16 | 56 | 1899
  inferno_18 | 4 | 3 | 32 | 1000 | 4  | 18 | 78 | 2599
}

table listing(model: Model) -> (Str, Finish, Str) {
  :sprout_12  => ("Penny Sprout 12", :sage, "Small, simple and hard to beat on price.")
  :sprout_15  => ("Penny Sprout 15", :sage, "A big screen for everyday jobs.")
  :campus_14  => ("Penny Campus 14", :sky, "A sensible all-rounder that fits a backpack.")
  :flip_13    => ("Penny Flip 13", :coral, "Folds flat into a notepad.")
  :hearth_17  => ("Oakum Hearth 17", :sand, "A family computer that happens to fold.")
  :ledger_15  => ("Oakum Ledger 15", :slate, "Made for long days of office work.")
  :wren_13    => ("Aloft Wren 13", :silver, "You'll check that it's still in your bag.")
  :spark_15   => ("Cinder Spark 15", :ink, "A first step into real gaming.")
  :tinker_14  => ("Oakum Tinker 14", :silver, "Nearly every part comes in a bigger size.")
  :sketch_14  => ("Gesso Sketch 14", :plum, "A sketchbook with a keyboard.")
  :tern_14    => ("Aloft Tern 14", :sky, "Crosses an ocean on one charge.")
  :heron_16   => ("Aloft Heron 16", :silver, "A wide screen that weighs next to nothing.")
  :blaze_16   => ("Cinder Blaze 16", :ink, "Lots of speed, with fans to match.")
  :studio_14  => ("Gesso Studio 14", :sand, "A darkroom that you can carry.")
  :dart_14    => ("Cinder Dart 14", :coral, "A gaming machine in office clothes.")
  :falcon_13  => ("Aloft Falcon 13", :slate, "Serious speed on a tray table.")
  :easel_16   => ("Gesso Easel 16", :plum, "A large canvas with power behind it.")
  :studio_16  => ("Gesso Studio 16", :sand, "An editing suite with a lid.")
  :anvil_16   => ("Oakum Anvil 16", :slate, "A workstation for the heaviest jobs.")
  :inferno_18 => ("Cinder Inferno 18", :ink, "Portable, in the way that a television is.")
}

table upgrades(model: Model) -> List<Upgrade> {
  :sprout_12  => [storage(256, 40)]
  :sprout_15  => [memory(16, 70), storage(512, 50), storage(1000, 120)]
  :campus_14  => [memory(16, 80), storage(512, 60), storage(1000, 140), battery(12, 50, 3)]
  :flip_13    => [processor(2, 100), memory(16, 90), storage(512, 70)]
  :hearth_17  => [memory(16, 70), memory(32, 190), storage(1000, 80), storage(2000, 200)]
  :ledger_15  => [
    processor(3, 180), memory(32, 140), storage(512, 60), storage(1000, 150), battery(12, 70, 4),
  ]
  :wren_13    => [memory(16, 150), storage(512, 120), storage(1000, 280), true_color(130)]
  :spark_15   => [
    processor(3, 130), memory(16, 60), memory(32, 170), storage(1000, 80), storage(2000, 210),
  ]
  :tinker_14  => [
    processor(3, 220), memory(32, 130), memory(64, 360), storage(1000, 90), storage(2000, 220),
    storage(4000, 480), battery(13, 80, 3), true_color(140),
  ]
  :sketch_14  => [memory(24, 140), storage(512, 90), storage(1000, 220), true_color(150)]
  :tern_14    => [memory(24, 160), storage(1000, 170), storage(2000, 420), true_color(160)]
  :heron_16   => [memory(32, 240), storage(1000, 160), storage(2000, 400), true_color(190)]
  :blaze_16   => [
    graphics(3, 400, 3), memory(32, 130), storage(1000, 80), storage(2000, 220), true_color(120),
  ]
  :studio_14  => [graphics(2, 300, 3), memory(32, 260), storage(1000, 170), storage(2000, 450)]
  :dart_14    => [graphics(3, 550, 2), memory(32, 200), storage(2000, 240), true_color(150)]
  :falcon_13  => [memory(32, 300), storage(1000, 190), storage(2000, 490)]
  :easel_16   => [
    memory(32, 240), memory(64, 600), storage(1000, 150), storage(2000, 410), battery(12, 110, 4),
  ]
  :studio_16  => [
    processor(4, 350), graphics(3, 500, 2), memory(64, 400), storage(2000, 300),
    storage(4000, 800), battery(16, 140, 4),
  ]
  :anvil_16   => [
    graphics(2, 250, 4), graphics(3, 650, 7), memory(64, 280), storage(2000, 180),
    storage(4000, 480), battery(10, 90, 5), true_color(170),
  ]
  :inferno_18 => [memory(64, 260), storage(2000, 170), storage(4000, 450), true_color(150)]
}

fn laptop(model: Model) -> Laptop {
  (name, finish, blurb) = listing(model)
  base = Specs {
    processor: model.cpu,
    graphics: model.gpu,
    memory: model.ram,
    storage: model.disk,
    battery: model.hours,
    screen: model.inches,
    has_true_color: model is :studio_14 | :falcon_13 | :easel_16 | :studio_16,
    has_pen: model is :flip_13 | :sketch_14 | :easel_16,
    weight: model.weight,
    price: model.price,
  }

  Laptop { name, blurb, finish, base, upgrades: upgrades(model) }
}

fn processor(grade: Int, price: Price) -> Upgrade {
  Upgrade { feature: :processor, amount: grade, price }
}

fn memory(gigabytes: Int, price: Price) -> Upgrade {
  Upgrade { feature: :memory, amount: gigabytes, price }
}

fn storage(gigabytes: Int, price: Price) -> Upgrade {
  Upgrade { feature: :storage, amount: gigabytes, price }
}

fn true_color(price: Price) -> Upgrade { Upgrade { feature: :color, amount: 1, price } }

fn graphics(grade: Int, price: Price, weight: u8) -> Upgrade {
  Upgrade { feature: :graphics, amount: grade, price, weight }
}

fn battery(hours: Int, price: Price, weight: u8) -> Upgrade {
  Upgrade { feature: :battery, amount: hours, price, weight }
}

test "no two laptops share a name, since the page tells them apart by it" {
  expect Set.of(catalog.map(it => it.name)).size == catalog.size
  expect catalog.size == 20
}
