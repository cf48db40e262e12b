// The village's troubles, three to each villager. Every plea hints at what would be wise, which is
// what tempts an oracle to bend a sign.
import random { Rng }
import ./trouble { Outcome, Trouble }
import ./villager { Villager }

fn well(story: Str) -> Outcome { Outcome { luck: :well, story } }
fn oddly(story: Str) -> Outcome { Outcome { luck: :oddly, story } }
fn badly(story: Str) -> Outcome { Outcome { luck: :badly, story } }

pub const all: List<Trouble> = [
  Trouble {
    villager: :marta,
    plea: "My oven is cracked from top to bottom, and the harvest loaves are due. The mason can come in two days. Do I light it?",
    bold: badly("Marta lights the oven. The loaves are found as far away as the churchyard."),
    wary: oddly(
      "Marta will not go near the oven. She fries the harvest loaves instead, and invents something with jam in it."
    ),
    generous: oddly(
      "Marta hands out the raw dough. It rises overnight in thirty beds, where people had put it to keep warm."
    ),
    patient: well(
      "Marta waits for the mason, who finds her mother’s savings bricked up behind the crack."
    ),
  },
  Trouble {
    villager: :marta,
    plea: "Someone small is stealing one bun from my sill every morning. Only ever one. They leave a pebble as payment. What do I do?",
    bold: badly(
      "Marta leaps from the flour bin with a roar. The thief, who is five, will not walk down that street again."
    ),
    wary: oddly("Marta bars the window. The pebbles keep coming, and she is now badly in debt."),
    generous: well(
      "Marta leaves out two buns. By evening she has an apprentice, who works like a demon and is paid in pebbles."
    ),
    patient: oddly("Marta lets it go on. She reckons that in nine years she will have a path."),
  },
  Trouble {
    villager: :marta,
    plea: "The duke’s cook has run off, and they are trying new bakers today only. I have dreamed of it since I was six. But who am I to bake for a duke?",
    bold: well(
      "Marta marches to the castle with a plum tart. The duke weeps, and orders one for every day of his life."
    ),
    wary: badly("Marta suspects a trap and stays home. The post goes to a man who boils bread."),
    generous: oddly(
      "Marta lends her recipe to her cousin, who gets the post and sends her a very nice spoon."
    ),
    patient: badly(
      "Marta waits for the next vacancy. The new cook is nineteen and in excellent health."
    ),
  },
  Trouble {
    villager: :odo,
    plea: "A gentleman with three different names will sell me a millstone that turns by itself. I only have to pay before I see it. Should I?",
    bold: badly("Odo pays in full. He receives a large cheese, which does turn, in about a week."),
    wary: well(
      "Odo asks to see the stone first. The gentleman leaves by the window, forgetting a very good horse."
    ),
    generous: badly(
      "Odo pays double, since the man looked tired. The gentleman retires to the coast."
    ),
    patient: oddly(
      "Odo says that he will think it over. The gentleman takes a room to wait, and has joined the choir."
    ),
  },
  Trouble {
    villager: :odo,
    plea: "I have not spoken to my brother for eleven years, on account of a ladder. Now his roof has fallen in, and it looks like rain. What is that to me?",
    bold: oddly(
      "Odo storms over to have it out. They shout until dusk, and both call it the best day in years."
    ),
    wary: badly("Odo chains up the ladder and sits guard on it all night. They both catch cold."),
    generous: well(
      "Odo carries the ladder over. They mend the roof without a word, and it is understood to be an apology."
    ),
    patient: badly(
      "Odo decides to give it another year. His brother moves in with the pigs, and tells them everything."
    ),
  },
  Trouble {
    villager: :odo,
    plea: "Something moans in my loft at night. The men say it’s a ghost, and won’t come to work. It does sound a little like my missing goat.",
    bold: well("Odo charges up with a lantern. It is the goat, and she has had twins."),
    wary: badly(
      "Odo nails the loft shut. By morning the ghost has eaten nine sacks of barley and the door."
    ),
    generous: oddly(
      "Odo leaves supper out for the ghost. It eats the supper, the napkin and part of the tray."
    ),
    patient: oddly(
      "Odo learns to live with it. People now come from two valleys away to hear the Wailing Mill."
    ),
  },
  Trouble {
    villager: :wren,
    plea: "My bees have swarmed inside the church bell. They always come home by dusk if nobody bothers them, but the vicar is looking at me.",
    bold: badly(
      "Wren gives the bell a good hard pull. The vicar is said to have cleared the lychgate without touching it."
    ),
    wary: oddly(
      "Wren ropes off the church. The service is held in the tavern, and has never been so well attended."
    ),
    generous: oddly(
      "Wren donates the bees to the parish. The sermons become very short and very quiet."
    ),
    patient: well(
      "Wren sits on the wall and eats an apple. At dusk the bees come home, bringing friends."
    ),
  },
  Trouble {
    villager: :wren,
    plea: "I have written forty letters to the schoolmaster, and sent none. He buys a jar of honey every day. I happen to know that it gives him a rash.",
    bold: well(
      "Wren delivers all forty in a wheelbarrow. He goes indoors, and comes back with fifty-two."
    ),
    wary: badly(
      "Wren decides that he is spying on her hives, and bans him. His rash clears up, and he has never looked sadder."
    ),
    generous: oddly(
      "Wren gives him a whole barrel of honey. He eats it bravely, and is expected to recover."
    ),
    patient: oddly("Wren begins the forty-first letter. The schoolmaster puts up another shelf."),
  },
  Trouble {
    villager: :wren,
    plea: "A very large customer in a fur coat wants to tour my hives tonight, alone. He didn’t say so, exactly. He mostly growled.",
    bold: oddly(
      "Wren drives a hard bargain with a broom. She keeps the hives, but loses the broom and the fence."
    ),
    wary: well(
      "Wren hauls the hives onto the roof. The customer sits below for an hour, and then eats the mayor’s bins."
    ),
    generous: badly("Wren leaves the gate open, with a sign that says Help Yourself. He does."),
    patient: badly(
      "Wren waits to hear his offer. He is now asleep in her shed, until about April."
    ),
  },
  Trouble {
    villager: :tobias,
    plea: "The river is the highest I’ve seen it, and a barn just went by. A bishop is offering triple fare to be taken over this minute.",
    bold: badly("Tobias casts off. The bishop now serves a diocese some sixty miles downstream."),
    wary: well("Tobias drags the ferry up the bank, a moment before the jetty leaves without it."),
    generous: oddly(
      "Tobias gives the bishop his own bed for the night. The bishop likes it, and has sent for his things."
    ),
    patient: well(
      "Tobias deals the cards until the water drops. He wins the triple fare anyway, and a tall hat."
    ),
  },
  Trouble {
    villager: :tobias,
    plea: "Thirty years on the water, and I never learned to swim. The children hold lessons in the shallows. They have asked me twice. They’d laugh, wouldn’t they?",
    bold: well(
      "Tobias jumps in. They do laugh, and then they teach him, and he is now in the Ducklings."
    ),
    wary: oddly("Tobias sews two hundred corks into his coat. He cannot sink, or sit down."),
    generous: oddly(
      "Tobias lends the children his ferry to dive from. They have declared themselves pirates."
    ),
    patient: badly(
      "Tobias puts it off, falls in that evening, and is rescued from two feet of water in front of everyone."
    ),
  },
  Trouble {
    villager: :tobias,
    plea: "A peddler left a purse of silver in my boat. She’s on the far bank now, turning out her pockets and crying. I do need a new oar.",
    bold: badly(
      "Tobias buys a magnificent oar. He cannot look at it, and rows in circles with the old one."
    ),
    wary: badly(
      "Tobias buries the purse where nobody will ever find it. This turns out to include Tobias."
    ),
    generous: well("Tobias rows the purse over. What she peddles, it emerges, is oars."),
    patient: oddly("Tobias waits to be asked. She swims over, takes the purse, and bites him."),
  },
  Trouble {
    villager: :hesper,
    plea: "My blue wool has been in the vat for six days, and the recipe says seven. It looks done. I only want a little peek under the lid.",
    bold: badly(
      "Hesper flings off the lid. The whole village will be wearing a sort of liver color this winter."
    ),
    wary: oddly(
      "Hesper sits on the lid so that nobody else can peek. The wool comes out well, and so does part of Hesper."
    ),
    generous: oddly(
      "Hesper gives the vat away to end the suspense. Her neighbor mistakes it for a bath."
    ),
    patient: well(
      "Hesper waits out the day. It is such a blue that swallows keep flying into the washing line."
    ),
  },
  Trouble {
    villager: :hesper,
    plea: "My husband’s good coat has hung by the door since he died. The new shepherd is just his size, and goes about in a sack. I can’t seem to take it down.",
    bold: oddly(
      "Hesper puts on the coat herself and goes to the tavern. She is given his chair, and his bill."
    ),
    wary: badly("Hesper locks the coat safely in a chest, along with two moths."),
    generous: well(
      "Hesper gives the shepherd the coat. Each evening she sees it coming home over the hill, and finds that she doesn’t mind."
    ),
    patient: oddly(
      "Hesper leaves it a while longer. A robin nests in the pocket, which settles the matter until spring."
    ),
  },
  Trouble {
    villager: :hesper,
    plea: "A nephew I’ve never heard of has come to look after me. He keeps measuring the rooms. He has a paper for me to sign, with the top folded over.",
    bold: badly("Hesper signs with a flourish. She now rents her own scullery."),
    wary: well(
      "Hesper unfolds the paper, reads it, and asks after his dear mother. She never had a sister. He runs."
    ),
    generous: oddly(
      "Hesper feeds him and knits for him until he breaks down and confesses. She is keeping him anyway."
    ),
    patient: well(
      "Hesper cannot find her spectacles. He mends the roof and digs the garden while she looks, and then gives up."
    ),
  },
  Trouble {
    villager: :aldous,
    plea: "The statue of me has arrived, and it is plainly a statue of a pig. The whole village is waiting for the unveiling. They do say I can’t take a joke.",
    bold: well(
      "Aldous whips off the sheet and says that it flatters him. He is cheered for the first time in his life."
    ),
    wary: badly(
      "Aldous posts a guard on the sheet. What people now imagine to be under it is far worse."
    ),
    generous: oddly(
      "Aldous presents the statue to the next village, who recognize it at once as their own mayor."
    ),
    patient: oddly(
      "Aldous postpones the unveiling for ten years, by when the sculptor expects it to be a good likeness."
    ),
  },
  Trouble {
    villager: :aldous,
    plea: "There are nine crowns left over in the village chest. The school has no stove. On the other hand, I have seen a hat.",
    bold: badly("Aldous buys the hat. A buzzard takes it for a rival."),
    wary: oddly(
      "Aldous spends the nine crowns on a lock for the chest. It is now perfectly safe, and empty."
    ),
    generous: well(
      "Aldous buys the stove. The children make him a paper hat, and he wears it to council."
    ),
    patient: badly(
      "Aldous forms a committee to consider it. The committee’s lunch comes to eleven crowns."
    ),
  },
  Trouble {
    villager: :aldous,
    plea: "The next village has called our turnips adequate. I was up all night writing a declaration of war. I am still very angry. The post goes at noon.",
    bold: badly(
      "Aldous declares war. It lasts twenty minutes, and costs the village its good bucket."
    ),
    wary: oddly("Aldous has a moat dug round the turnips. They have never been so well watered."),
    generous: oddly(
      "Aldous sends over a cartload of the best. Word comes back that they are very adequate."
    ),
    patient: well(
      "Aldous has a nap first. The second page of the letter arrives, and it goes on: “for the table of the king.”"
    ),
  },
  Trouble {
    villager: :pip,
    plea: "I found an egg as big as my head, and it’s started ticking. Tapping, I mean. From inside. I’ve got a hammer. Should I help?",
    bold: badly(
      "Pip helps. What comes out is early, damp and furious, and has taken over the pond."
    ),
    wary: oddly(
      "Pip hides the egg in the mayor’s wardrobe, to be safe. It now believes that he is its mother."
    ),
    generous: oddly(
      "Pip gives the egg to her smallest goose, who is very proud and cannot reach the ground."
    ),
    patient: well(
      "Pip puts down the hammer and sits up all night. It is a swan, and it would die for her."
    ),
  },
  Trouble {
    villager: :pip,
    plea: "A fox has offered to mind my geese while I go to the fair. Well, he’s sitting by the gate looking helpful. He’s brought his whole family.",
    bold: badly(
      "Pip goes to the fair. The geese survive, but they have tasted fox, and nobody is safe now."
    ),
    wary: well("Pip takes all nineteen geese to the fair with her. They win the singing."),
    generous: oddly(
      "Pip gives the foxes her lunch. She is now a goose and fox girl, and it’s a lot of work."
    ),
    patient: oddly("Pip sits down to outstare the fox. She wins, but misses the fair."),
  },
  Trouble {
    villager: :pip,
    plea: "There’s a test today for a free place at the town school. I taught myself to read off gravestones. Everyone else will have shoes.",
    bold: well(
      "Pip walks in barefoot and comes first, though she begins every answer with “Here lies.”"
    ),
    wary: badly("Pip watches through the window, and mutters all the right answers to a goose."),
    generous: oddly(
      "Pip coaches the cobbler’s boy instead. He gets the place, and she gets shoes."
    ),
    patient: oddly(
      "Pip will try next year. Meanwhile she has finished the graveyard, and is hoping for a sequel."
    ),
  },
]

// The troubles in a random order, in which nobody has another until everyone has had a turn.
pub fn deal(edit rng: Rng) -> List<Trouble> {
  var rounds = List.filled(3, List<Trouble>()), turns = Map<Villager, Int>()
  for trouble in rng.sample(all, all.size) {
    edit turn = turns.get_or_insert(trouble.villager, 0)
    rounds[turn].push(trouble)
    turn += 1
  }

  rounds.flat_map(round => copy round)
}
