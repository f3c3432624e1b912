// The tiles, and the kinds of tile that a requirement can talk about.
import json { Json }

pub type Color = red | yellow | green | blue
pub type Digit = Int where 0 <= it <= 9

// I and O are left out because they look like digits, and so are the animals' initials, so that
// every face has a key of its own on the keyboard.
pub type Letter = a | e | h | k | m | p | r | t | u | z

// The animals are listed from the smallest to the largest.
pub table Animal | legs: Int {
  bee            | 6
  spider         | 8
  fish           | 0
  duck           | 2
  cat            | 4
  goat           | 4
}

pub type Face = letter(Letter) | digit(Digit) | animal(Animal)
pub data Tile { color: Color, face: Face }

pub type Suit = letter | digit | animal
pub type Kind = suit(Suit) | colored(Color) | species(Animal) | vowel | consonant | even | odd

pub Tile is Json
pub Kind is Json

pub fn Tile.suit(self) -> Suit {
  match @face {
    :letter(_) => :letter
    :digit(_) => :digit
    :animal(_) => :animal
  }
}

// A tile's place in its own suit: by the alphabet, by value or by size.
pub fn Tile.rank(self) -> Int {
  match @face {
    :letter(letter) => Int(letter)
    :digit(digit) => digit
    :animal(animal) => Int(animal)
  }
}

pub fn Tile.value(self) -> Int {
  if @face is :digit(digit) { digit } else { 0 }
}

pub fn Tile.legs(self) -> Int {
  if @face is :animal(animal) { animal.legs } else { 0 }
}

pub fn Tile.is_a(self, kind: Kind) -> Bool {
  match kind {
    :suit(suit) => @suit() == suit
    :colored(color) => @color == color
    :species(animal) => @face == :animal(animal)
    :vowel => @face is :letter(:a | :e | :u)
    :consonant => @face is :letter(letter) and letter is not :a | :e | :u
    :even => @face is :digit(digit) and digit % 2 == 0
    :odd => @face is :digit(digit) and digit % 2 == 1
  }
}

pub fn Face.label(self) -> Text {
  match self {
    :letter(letter) => letter.name.upper_ascii()
    :digit(digit) => "{digit}"
    :animal(animal) => animal.name
  }
}

// What the page calls a tile, such as "red goat".
pub fn Tile.label(self) -> Text { "{@color.name} {@face.label()}" }

pub fn Suit.faces(self) -> List<Face> {
  match self {
    :letter => Letter.all.map(letter => Face.letter(letter))
    :digit => List.filled_by(10, digit => Face.digit(digit))
    :animal => Animal.all.map(animal => Face.animal(animal))
  }
}
