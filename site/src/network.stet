// The forty lines that pass the square. As in São Paulo, lines share their digits, and a letter or
// the order of the digits may be all that tells them apart.
import ./line { Gaps, Line }

pub const lines: List<Line> = [
  Line {
    number: "209A",
    gaps: Gaps { weekday: 20, saturday: 30, sunday: 40 },
    path: [
      :boa_vista, :cruzeiro, :ladeira, :santana, :relogio, :forum, :bandeira, :trevo, :feira,
      :hangar,
    ],
  },
  Line {
    number: "209P",
    gaps: Gaps { weekday: 30, saturday: 45 },
    path: [
      :alto, :caixa_dagua, :saudade, :santana, :relogio, :forum, :bandeira, :tiradentes, :moinho,
      :salinas, :pontal,
    ],
  },
  Line {
    number: "209X",
    service: :express,
    gaps: Gaps { weekday: 40 },
    path: [
      :terminal, :cohab, :fabrica, :estacao, :relogio, :forum, :bandeira, :tiradentes, :moinho,
      :hangar,
    ],
    skipped: [:fabrica, :forum, :bandeira, :moinho],
  },
  Line {
    number: "290A",
    gaps: Gaps { weekday: 24, saturday: 36, sunday: 60 },
    path: [
      :vila_nova, :jardim, :convento, :liceu, :relogio, :forum, :palmeiras, :alfandega, :cais,
      :pontal,
    ],
  },
  Line {
    number: "290P",
    service: :minibus,
    gaps: Gaps { weekday: 36, saturday: 45 },
    path: [
      :nascente, :olaria, :ladeira, :santana, :relogio, :matriz, :forum, :bandeira, :trevo, :feira,
      :hangar, :salinas, :pontal,
    ],
  },
  Line {
    number: "407A",
    gaps: Gaps { weekday: 18, saturday: 24, sunday: 36 },
    path: [
      :terminal, :cohab, :fabrica, :estacao, :relogio, :rosario, :capela, :reitoria, :pescadores,
    ],
  },
  Line {
    number: "407M",
    gaps: Gaps { weekday: 30, saturday: 40, sunday: 60 },
    path: [
      :alto, :cruzeiro, :ladeira, :santana, :relogio, :rosario, :capela, :horto, :mangue,
      :pescadores, :balsa, :coqueiros,
    ],
  },
  Line {
    number: "407P",
    gaps: Gaps { weekday: 25 },
    path: [
      :sitio, :ipes, :ginasio, :liceu, :relogio, :matriz, :ouvidor, :bosque, :reitoria, :balsa,
    ],
  },
  Line {
    number: "407X",
    service: :express,
    gaps: Gaps { weekday: 30 },
    path: [:boa_vista, :cruzeiro, :ladeira, :santana, :relogio, :rosario, :bosque, :reitoria],
    skipped: [:cruzeiro, :santana, :rosario, :bosque],
  },
  Line {
    number: "470A",
    gaps: Gaps { weekday: 20, saturday: 30, sunday: 45 },
    path: [:garcas, :remo, :ipes, :ginasio, :liceu, :relogio, :forum, :bandeira, :trevo],
  },
  Line {
    number: "470M",
    service: :minibus,
    gaps: Gaps { weekday: 40, saturday: 60 },
    path: [
      :pedreira, :caixa_dagua, :saudade, :santana, :relogio, :rosario, :bosque, :saude, :paineiras,
      :alfandega,
    ],
  },
  Line {
    number: "5011",
    gaps: Gaps { weekday: 30, saturday: 40, sunday: 60 },
    path: [
      :remo, :sitio, :terminal, :cohab, :fabrica, :estacao, :relogio, :forum, :palmeiras,
      :tiradentes, :moinho, :hangar,
    ],
  },
  Line {
    number: "5101",
    gaps: Gaps { weekday: 24, saturday: 30 },
    path: [:pedreira, :quartel, :saudade, :santana, :relogio, :rosario, :capela, :horto, :mangue],
  },
  Line {
    number: "5110",
    gaps: Gaps { weekday: 20, saturday: 30, sunday: 40 },
    path: [
      :nascente, :boa_vista, :alto, :caixa_dagua, :saudade, :santana, :relogio, :matriz, :ouvidor,
      :paineiras, :saude,
    ],
  },
  Line {
    number: "5111",
    service: :minibus,
    gaps: Gaps { weekday: 45 },
    path: [
      :cruzeiro, :caixa_dagua, :pedreira, :quartel, :saudade, :santana, :relogio, :matriz, :ouvidor,
      :palmeiras, :tiradentes, :bandeira, :trevo, :feira,
    ],
  },
  Line {
    number: "5118",
    gaps: Gaps { weekday: 36, saturday: 45, sunday: 75 },
    path: [
      :garcas, :vila_nova, :jardim, :convento, :liceu, :relogio, :rosario, :bosque, :ouvidor,
      :palmeiras, :alfandega, :moinho,
    ],
  },
  Line {
    number: "637A",
    gaps: Gaps { weekday: 25, saturday: 30, sunday: 45 },
    path: [
      :sitio, :remo, :garcas, :vila_nova, :jardim, :convento, :liceu, :relogio, :matriz, :ouvidor,
      :paineiras, :alfandega, :cais,
    ],
  },
  Line {
    number: "637C",
    gaps: Gaps { weekday: 30, saturday: 40, sunday: 60 },
    path: [
      :baluarte, :orla, :coqueiros, :balsa, :reitoria, :capela, :convento, :liceu, :relogio, :forum,
      :palmeiras, :alfandega, :cais, :baluarte,
    ],
  },
  Line {
    number: "637G",
    service: :minibus,
    gaps: Gaps { weekday: 40, saturday: 50 },
    path: [
      :olaria, :cohab, :ipes, :ginasio, :liceu, :relogio, :rosario, :capela, :reitoria, :bosque,
      :saude, :coqueiros, :orla, :baluarte,
    ],
  },
  Line {
    number: "637P",
    gaps: Gaps { weekday: 36 },
    path: [
      :nascente, :terminal, :sitio, :ipes, :ginasio, :liceu, :relogio, :forum, :bandeira, :quartel,
      :pedreira,
    ],
  },
  Line {
    number: "673A",
    gaps: Gaps { weekday: 20, saturday: 24, sunday: 40 },
    path: [
      :boa_vista, :nascente, :olaria, :ladeira, :fabrica, :estacao, :relogio, :rosario, :bosque,
      :reitoria, :pescadores, :mangue,
    ],
  },
  Line {
    number: "673C",
    gaps: Gaps { weekday: 30, saturday: 36, sunday: 50 },
    path: [
      :trevo, :pedreira, :caixa_dagua, :cruzeiro, :ladeira, :fabrica, :estacao, :relogio, :matriz,
      :ouvidor, :palmeiras, :tiradentes, :moinho, :hangar, :feira, :trevo,
    ],
  },
  Line {
    number: "673G",
    service: :minibus,
    gaps: Gaps { weekday: 45, saturday: 60, sunday: 90 },
    path: [
      :alto, :boa_vista, :cruzeiro, :ladeira, :fabrica, :ginasio, :liceu, :relogio, :rosario,
      :capela, :horto, :jardim, :vila_nova,
    ],
  },
  Line {
    number: "7013",
    gaps: Gaps { weekday: 24, saturday: 40 },
    path: [
      :terminal, :nascente, :olaria, :ladeira, :santana, :relogio, :forum, :palmeiras, :ouvidor,
      :paineiras, :saude, :bosque,
    ],
  },
  Line {
    number: "7031",
    service: :minibus,
    gaps: Gaps { weekday: 30, saturday: 45, sunday: 60 },
    path: [
      :garcas, :remo, :ipes, :cohab, :fabrica, :estacao, :relogio, :rosario, :capela, :convento,
      :jardim, :vila_nova, :garcas,
    ],
  },
  Line {
    number: "7103",
    gaps: Gaps { saturday: 40, sunday: 30 },
    path: [
      :sitio, :ipes, :ginasio, :liceu, :relogio, :matriz, :ouvidor, :paineiras, :orla, :baluarte,
      :cais, :pontal,
    ],
  },
  Line {
    number: "7130",
    service: :minibus,
    gaps: Gaps { weekday: 40, saturday: 50, sunday: 75 },
    path: [
      :pedreira, :caixa_dagua, :saudade, :santana, :relogio, :forum, :bandeira, :trevo, :pedreira,
    ],
  },
  Line {
    number: "857A",
    gaps: Gaps { weekday: 24, saturday: 36, sunday: 45 },
    path: [
      :alto, :caixa_dagua, :saudade, :santana, :relogio, :rosario, :capela, :reitoria, :balsa,
      :coqueiros,
    ],
  },
  Line {
    number: "857C",
    gaps: Gaps { weekday: 20, saturday: 30, sunday: 45 },
    path: [
      :pescadores, :mangue, :horto, :jardim, :convento, :liceu, :relogio, :matriz, :ouvidor,
      :paineiras, :saude, :coqueiros, :balsa, :pescadores,
    ],
  },
  Line {
    number: "857P",
    gaps: Gaps { weekday: 25, saturday: 30, sunday: 50 },
    path: [
      :cohab, :olaria, :ladeira, :santana, :relogio, :forum, :bandeira, :tiradentes, :moinho,
      :salinas, :pontal, :cais, :baluarte, :orla,
    ],
  },
  Line {
    number: "857X",
    service: :express,
    gaps: Gaps { weekday: 36, saturday: 60 },
    path: [
      :remo, :ipes, :ginasio, :liceu, :relogio, :matriz, :ouvidor, :paineiras, :orla, :baluarte,
    ],
    skipped: [:ginasio, :liceu, :matriz, :ouvidor, :orla],
  },
  Line {
    number: "875A",
    gaps: Gaps { weekday: 24, saturday: 30, sunday: 40 },
    path: [:terminal, :cohab, :fabrica, :estacao, :relogio, :matriz, :ouvidor, :paineiras, :orla],
  },
  Line {
    number: "875C",
    service: :minibus,
    gaps: Gaps { weekday: 20, saturday: 30, sunday: 45 },
    path: [
      :paineiras, :orla, :coqueiros, :balsa, :pescadores, :reitoria, :capela, :convento, :liceu,
      :relogio, :matriz, :ouvidor, :paineiras,
    ],
  },
  Line {
    number: "875M",
    gaps: Gaps { weekday: 30 },
    path: [
      :boa_vista, :alto, :cruzeiro, :ladeira, :fabrica, :estacao, :relogio, :rosario, :bosque,
      :saude, :paineiras, :alfandega, :cais,
    ],
  },
  Line {
    number: "875P",
    gaps: Gaps { weekday: 36, saturday: 45 },
    path: [
      :vila_nova, :garcas, :remo, :sitio, :ipes, :ginasio, :liceu, :relogio, :rosario, :bosque,
      :saude, :coqueiros, :orla,
    ],
  },
  Line {
    number: "875X",
    service: :express,
    gaps: Gaps { weekday: 40 },
    path: [
      :alto, :caixa_dagua, :saudade, :santana, :relogio, :matriz, :ouvidor, :paineiras, :orla,
      :coqueiros,
    ],
    skipped: [:caixa_dagua, :santana, :matriz, :ouvidor, :paineiras],
  },
  Line {
    number: "9012",
    service: :minibus,
    gaps: Gaps { weekday: 36, saturday: 45, sunday: 60 },
    path: [
      :terminal, :nascente, :boa_vista, :cruzeiro, :ladeira, :santana, :relogio, :rosario, :capela,
      :convento, :ginasio, :ipes, :sitio, :terminal,
    ],
  },
  Line {
    number: "9021",
    gaps: Gaps { weekday: 30, saturday: 40 },
    path: [
      :ipes, :cohab, :olaria, :ladeira, :fabrica, :estacao, :relogio, :forum, :bandeira, :trevo,
      :feira, :hangar, :salinas,
    ],
  },
  Line {
    number: "9102",
    service: :express,
    gaps: Gaps { saturday: 60, sunday: 45 },
    path: [
      :terminal, :cohab, :fabrica, :estacao, :relogio, :rosario, :bosque, :saude, :coqueiros,
      :balsa,
    ],
    skipped: [:cohab, :estacao, :rosario, :saude],
  },
  Line {
    number: "9120",
    gaps: Gaps { weekday: 45, saturday: 60, sunday: 80 },
    path: [
      :caixa_dagua, :cruzeiro, :ladeira, :fabrica, :estacao, :relogio, :matriz, :rosario, :capela,
      :horto, :mangue, :pescadores,
    ],
  },
]

pub fn line_numbered(number: Str) -> Line {
  lines.first_where(line => line.number == number) else panic("there is no line {number}")
}
