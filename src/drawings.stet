// The drawings in art/, by their ids. Most have their origin at the middle of their foot.
import markup

pub type Drawing =
  | star
  | chimney
  | pennant
  | round_window
  | chair_and_plate
  | door
  | secret_door
  | hatch
  | secret_hatch
  | vent
  | puff
  | stove
  | bed
  | bath
  | rocking_horse
  | jars
  | bookcase
  | barrels
  | boiler
  | trunk
  | clock
  | armchair
  | dining_table
  | fern
  | piano
  | telescope
  | washtub
  | lamp
  | window
  | picture
  | body
  | head
  | top_hat
  | nightcap
  | plume
  | bowler
  | cone
  | bonnet
  | crown
  | medallion
  | flourish
  | ribbon_end
  | letter_a
  | letter_e
  | letter_h
  | letter_k
  | letter_m
  | letter_o
  | letter_r
  | letter_s
  | letter_t
  | swag
  | tassel
  | rosette
  | pedestal
  | toast_moon
  | aerialist

const house: Html = embed "art/house.svg"
const furniture: Html = embed "art/furniture.svg"
const people: Html = embed "art/people.svg"
const title: Html = embed "art/title.svg"
const stage: Html = embed "art/stage.svg"

pub fn definitions() -> Html { "{house}{furniture}{people}{title}{stage}" }

test "every drawing is defined once" {
  source = definitions().xml()
  for drawing in Drawing.all { expect source.count("id=\"{drawing.name}\"") == 1 }
}
