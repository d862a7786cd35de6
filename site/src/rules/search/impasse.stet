// What a search shows when nothing fits: the wishes that clash, and the compromises on offer.
part of search

pub fn Search.clashes(self, laptops: [Laptop]) -> List<Needs> {
  // A buyer who's recommended nothing is told why, whatever their compromise says.
  claim if @recommendations(laptops).is_empty() { not result.is_empty() }
  claim if not laptops.is_empty() {
    every clash in result { not clash.is_empty() }
  }

  claim identical(result, find_clashes(laptops, @wishes()))

  find_clashes(laptops, @wishes())
}

pub fn Search.compromises(self, laptops: [Laptop]) -> List<Compromise> {
  claim every offer in result { not @preview(offer, laptops).is_empty() }

  // A review keeps a fair compromise, so an offer isn't set aside as soon as it's agreed to.
  claim every offer in result { is_fair(offer, laptops, @wishes()) and spares(offer, @firm) }

  // There's no dead end: a buyer who's recommended nothing gets an offer, so long as some laptop
  // meets the wishes that they're firm on.
  claim if @recommendations(laptops).is_empty() {
    result.is_empty() == not any build: Build {
      laptops.has(build.laptop) and meets_firm(build, @wishes(), @firm)
    }
  }

  if anything_fits(laptops, @wishes()) { [] } else { offers(laptops, @wishes(), @firm) }
}
