import ./example
import ./survey

fn laid_out(text: Str) -> Layout? {
  observed = survey.parse(text)
  attempt(observed.planet.shells(observed.first_depths), observed.arrivals).layout
}

fn rivals(text: Str) -> List<(Size, Size)>? {
  laid_out("radius 3390\n{text}")
    .map(made => made.zones.map(zone => (zone.first_shell, zone.last_shell)))
}

const everywhere = "arrival 0 0 1\narrival 180 0 1"

test rivals {
  "layer 5 50\nlayer 7 600\ncore 9\n{everywhere}"   => [(0, 1), (1, 2)]
  "layer 5 50\nlayer 7 1\ncore 9\n{everywhere}"     => [(0, 2)]
  "layer 5 50\nlayer 7 600\ncore 9\narrival 20 0 1" => [(0, 2)]
  "layer 5 50\nlayer 5 600\ncore 9\n{everywhere}"   => none
}

test "each shell's fans join up, and none ends inside a zone" {
  made = laid_out(example.text(each(2, 30, 3000), 1)) else panic("the example suits polynomials")
  for shell, fans in made.fans {
    for i in 1..fans.size {
      expect fans[i].from == fans[i - 1].to
      expect not made.zones.any(zone => zone.from < fans[i].from < zone.to)
    }

    for zone in made.zones {
      if zone.first_shell <= shell <= zone.last_shell {
        expect fans.any(fan => fan.from <= zone.from and zone.to <= fan.to)
      }
    }
  }
}
