// Names for towns and streets. Each comes from the world's seed and a number, so none is stored.
import random
import ../rules/era { Era }
import ../rules/street { Street }

const town_stems = """
  Ald Ash Bram Cald Dun Elm Fen Gild Harrow Kings Lark Marl Nether Oster Pen Raven Sel Thorn Wend
  Yar
  """
const town_endings = "bury by combe cross den ford gate ham leigh minster stead stow ton wick worth"

const saints = """
  Agnes Alban Botolph Bride Clement Cuthbert Dunstan Edith Faith Giles Hilda Jude Mildred Olave
  Oswald Pancras Swithin Ursula Winifred
  """
const surnames = """
  Abbot Ashdown Blythe Carrow Crake Dunnock Fairweather Garland Hale Harbottle Ives Kestrel Larkin
  Marsh Nettle Oakes Pell Quill Rook Sallow Tarn Underhill Vane Wren Yarrow
  """

const charter_words = """
  Pudding Goose Cinder Candle Eel Gallows Honey Mutton Nettle Pilgrim Rush Salt Tallow Well
  Bellows Crooked Friar Hog
  """
const guild_words = """
  Coopers' Dyers' Fullers' Glovers' Masons' Mercers' Saddlers' Tanners' Vintners' Weavers'
  Cutlers' Fletchers'
  """
const crown_words = """
  King's Queen's Regent's Admiral's Laurel Sceptre Orangery Comet Triumph Dauphin Fountain
  """
const iron_words = """
  Foundry Engine Canal Gasworks Cotton Union Furnace Telegraph Rivet Coal Station Progress Albion
  Boiler
  """
const garden_words = """
  Acacia Bluebell Cedar Foxglove Hawthorn Larch Linden Primrose Rowan Willow Orchard
  """

// The words that each era names its streets for, and what it calls them.
table street_words(era: Era) -> (Str, Str) {
  :charter => (charter_words, "Lane Alley Wynd Row Yard")
  :guild   => (guild_words, "Street Row Walk Rents")
  :crown   => (crown_words, "Avenue Parade Mall Prospect")
  :iron    => (iron_words, "Street Terrace Road Place")
  :garden  => (garden_words, "Crescent Drive Close Gardens Grove")
}

// Chooses one word from a text.
pub fn pick(words: Str, edit rng: random.Rng) -> Text {
  rng.choice(words.words().list()) else panic("there are no words to pick from")
}

pub fn surname(edit rng: random.Rng) -> Text { pick(surnames, edit rng) }

pub fn of_church(seed: Int, lot: Size) -> Text {
  var rng = random.stream(seed, lot)
  "St {pick(saints, edit rng)}'s"
}

// The first market gives the town its name.
pub fn of_market(seed: Int, market: Size) -> Text {
  var rng = random.stream(seed, market)
  pick(town_stems, edit rng) + pick(town_endings, edit rng)
}

// A road changes its name where one era's work gives way to the next's.
pub fn of_street(seed: Int, street: Street) -> Text {
  var rng = random.stream(seed, street.road)
  (words, kinds) = street_words(Era.at(street.built))
  word = pick(words, edit rng)
  if street.is_bridge { "{word} Bridge" } else { "{word} {pick(kinds, edit rng)}" }
}
