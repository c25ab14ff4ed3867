{
  "national": [
    {"id": "N1", "isbn": "9781999000011", "title": "The Salt Road", "authors": ["Ada Marsh"], "format": "hardback", "published": "2026"},
    {"id": "N2", "isbn": "9781999000028", "title": "The Salt Road", "authors": ["Bo Lind"], "format": "hardback", "published": "1987"},
    {"id": "N3", "isbn": "9781999000035", "title": "A Winter Crossing", "authors": ["Cy Voss"], "format": "paperback", "published": "2026-05"},
    {"id": "N4", "title": "The Ferryman's Daughter", "authors": ["Cy Voss"], "format": "hardback", "published": "1968", "links": [{"relation": "retitled", "isbn": "9781999000035"}]},
    {"id": "N5", "isbn": "9781999000059", "title": "Night Orchard", "authors": ["Inès Roux"], "format": "hardback", "published": "2026-09", "links": [{"relation": "translation", "isbn": "9781999000066"}]},
    {"id": "N7", "isbn": "9781999000073", "title": "Small Hours", "authors": ["Dee Okafor"], "format": "hardback", "published": "2025-12"},
    {"id": "N8", "isbn": "9781999000080", "title": "Low Water", "authors": ["Eli Strand"], "format": "hardback", "published": "2026"},
    {"id": "N9", "isbn": "9781999000097", "title": "Low Water", "authors": ["Eli Strand"], "format": "paperback", "published": "2011"}
  ],
  "publishers": [
    {"id": "P1", "isbn": "9781999000011", "title": "The Salt Road: A Novel", "authors": ["Ada Marsh"], "format": "hardback", "published": "2026-03-05"},
    {"id": "P6", "isbn": "9781999000066", "title": "Le Verger de nuit", "authors": ["Inès Roux"], "format": "paperback", "published": "2019-08-22"},
    {"id": "P7", "isbn": "9781999000073", "title": "Small Hours", "authors": ["Dee Okafor"], "format": "hardback", "published": "2026-01-08"}
  ]
}
