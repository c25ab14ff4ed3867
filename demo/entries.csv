title,author,isbn
The Salt Road,Ada Marsh,9781999000011
A Winter Crossing,Cy Voss,9781999000035
Night Orchard,Inès Roux,9781999000059
Small Hours,Dee Okafor,9781999000073
Low Water,Eli Strand,9781999000080
Untitled Memoir,Fay Quill,
