// Makes up names from the world's seed. It knows nothing of the map, so it has no words such as
// Little, Old or North, which might be false.
import random { Rng }
import ../rules/era { Era }
import ../rules/register { Name, Register, Subject, keeps_names }

// A change to either of these would rename every seed's town.
const town_stems = """
  Ald Ash Bram Cald Dun Elm Fen Gild Harrow Kings Lark Marl Nether Oster Pen Raven Sel Thorn Wend
  Yar
  """
const town_endings = "bury by combe cross den ford gate ham leigh minster stead stow ton wick worth"

const saints = """
  Agnes Aidan Alban Andrew Anne Augustine Barnabas Bede Benet Botolph Bride Chad Clement Cuthbert
  Denys Dunstan Edith Edmund Faith Giles Helen Hilda Jude Katherine Laurence Leonard Luke Magnus
  Margaret Martin Mary Michael Mildred Nicholas Olave Oswald Pancras Peter Stephen Swithin Thomas
  Ursula Wilfrid Winifred
  """
const given_names = """
  Adam Agnes Alice Anne Cecily Edith Edmund Eleanor Ellen Emma Geoffrey Gilbert Henry Hugh Isabel
  Joan John Margery Martin Mary Matthew Maud Nicholas Peter Philip Ralph Richard Robert Roger Rose
  Simon Stephen Sybil Thomas Walter William
  """
const surnames = """
  Abbot Ashdown Aylward Bardolph Basset Beaumont Blount Blythe Carrow Chaloner Corbet Crake Dacre
  Daubeney Dunnock Everard Fairweather Ferrers Foliot Garland Giffard Godwin Hale Harbottle Hastings
  Ingram Ives Jessop Kemble Kestrel Lacey Larkin Latimer Lovell Mallory Marsh Maynard Mortimer
  Neville Norris Oakes Osbert Paget Pell Peverel Quill Radley Rook Russell Sallow Scrope Talbot Tarn
  Thirlby Tyrell Underhill Vane Verney Warren Wren Wyatt Yarrow
  """

const sign_moods = "Black Blue Crowned Dancing Drowned Flying Golden Green Jolly Red Sleeping White"
const sign_figures = """
  Angel Badger Bear Bishop Boar Bull Cat Crow Dolphin Dragon Eagle Falcon Fox Goat Griffin Hare Hart
  Heron Horse Hound Lamb Lion Magpie Mermaid Miller Otter Ox Peacock Ram Swan Unicorn Wyvern
  """
const sign_objects = """
  Anchor Anvil Barrel Bell Bush Castle Compass Crown Feathers Fiddle Flag Gate Grapes Harp Hoop Horn
  Kettle Key Lantern Mitre Moon Plough Rose Sheaf Star Thistle Trumpet Wheel
  """

const charter_words = """
  Pudding Goose Cinder Candle Eel Gallows Honey Mutton Nettle Pilgrim Rush Salt Tallow Well Bellows
  Friar Hog Bread Milk Fish Garlic Pepper Malt Barley Hay Straw Flax Wool Lime Shoe Distaff Spindle
  Ladle Sparrow Capon Cow Duck Herring Oyster Pie Bean Leek Hermit Beggar Paternoster
  """
const guild_words = """
  Coopers' Dyers' Fullers' Glovers' Masons' Mercers' Saddlers' Tanners' Vintners' Weavers' Cutlers'
  Fletchers' Bakers' Barbers' Bowyers' Brewers' Carpenters' Chandlers' Cordwainers' Curriers'
  Drapers' Girdlers' Glaziers' Goldsmiths' Grocers' Hosiers' Ironmongers' Joiners' Pewterers'
  Ropers' Scriveners' Skinners' Spurriers' Turners'
  """
const crown_words = """
  King's Queen's Regent's Admiral's Laurel Sceptre Orangery Comet Triumph Dauphin Fountain Prince's
  Duke's Duchess Earl's Chancellor's Marshal's Herald's Ambassador's Coronation Restoration Garter
  Diadem Ermine Apollo Minerva Neptune Diana Mercury Concord
  """
const iron_words = """
  Foundry Engine Gasworks Cotton Union Furnace Telegraph Rivet Coal Station Progress Albion Boiler
  Piston Shuttle Bobbin Loom Calico Worsted Forge Anvil Hammer Crucible Steam Copper Brass Steel
  Coke Pottery Kiln Brick Slate Alkali Vitriol Commerce Industry Exchange Empire Reform Temperance
  Providence Perseverance Vulcan Atlas Britannia Phoenix Nelson Wellington Waterloo Trafalgar
  """
const garden_words = """
  Acacia Bluebell Cedar Foxglove Hawthorn Larch Linden Primrose Rowan Willow Orchard Almond Aspen
  Beech Birch Bramble Cherry Chestnut Clover Cowslip Fern Hazel Heather Holly Jasmine Juniper
  Laburnum Lavender Lilac Magnolia Maple Mulberry Myrtle Poplar Sycamore Wisteria
  """

// The words that each era names its streets for, and what it calls them.
table street_words(era: Era) -> (Str, Str) {
  :charter => (charter_words, "Lane Alley Wynd Row Yard")
  :guild   => (guild_words, "Street Row Walk Rents Court")
  :crown   => (crown_words, "Avenue Parade Mall Prospect Walk")
  :iron    => (iron_words, "Street Terrace Road Place Row")
  :garden  => (garden_words, "Crescent Drive Close Gardens Grove")
}

// Each style has many more names than the one before, and is only used once those are hard to come
// by. The grand one has more than the map has room for.
table Style | draws: Int {
  plain     | 8
  fuller    | 8
  grand     | 1000
}

// Gives the subject a name of this era, unless it has one.
pub fn give(edit roll: Register, subject: Subject, age: Era, seed: Int) {
  claim roll.names.has(subject) and keeps_names(old roll, roll)

  if roll.names.has(subject) { return }

  var rng = random.stream(seed, roll.names.size)
  for style in Style.all {
    for _ in 0..style.draws {
      name = Name.of(draw(subject, age, style, edit rng)) else continue
      if roll.enter(subject, name) { return }
    }
  }

  panic("the town has run out of names")
}

// The name that the first market will get, since it's the first place to be named.
pub fn of_town(seed: Int) -> Text {
  var rng = random.stream(seed, 0)
  market(:plain, edit rng)
}

fn draw(subject: Subject, age: Era, style: Style, edit rng: Rng) -> Text {
  (words, kinds) = street_words(age)
  match subject {
    :street(_, _) => "{namesake(words, style, edit rng)} {pick(kinds, edit rng)}"
    :bridge(_) => "{namesake(words, style, edit rng)} Bridge"
    :church(_) => church(style, edit rng)
    :inn(_) => inn(style, edit rng)
    :market(_) => market(style, edit rng)
  }
}

// What a street or a bridge is named for: one of its era's words, or else a family or a person.
fn namesake(words: Str, style: Style, edit rng: Rng) -> Text {
  match style {
    :plain => pick(words, edit rng)
    :fuller => surname(edit rng)
    :grand => "{pick(given_names, edit rng)} {surname(edit rng)}"
  }
}

fn church(style: Style, edit rng: Rng) -> Text {
  if style != :grand { return "St {pick(saints, edit rng)}'s" }
  patrons = rng.sample(saints.words().list(), 2)
  "St {patrons[0]} and St {patrons[1]}"
}

fn inn(style: Style, edit rng: Rng) -> Text {
  (mood, figure) = (pick(sign_moods, edit rng), pick(sign_figures, edit rng))
  object = pick(sign_objects, edit rng)
  if style == :grand { return "The {mood} {figure} and {object}" }
  if rng.chance(0.6) { "The {mood} {figure}" } else { "The {figure} and {object}" }
}

// A market is told from a namesake by the family that holds it, as Stoke Mandeville is.
fn market(style: Style, edit rng: Rng) -> Text {
  village = pick(town_stems, edit rng) + pick(town_endings, edit rng)
  if style == :grand { "{village} {surname(edit rng)}" } else { village }
}

pub fn surname(edit rng: Rng) -> Text { pick(surnames, edit rng) }

// Chooses one word from a text.
pub fn pick(words: Str, edit rng: Rng) -> Text {
  rng.choice(words.words().list()) else panic("there are no words to pick from")
}
