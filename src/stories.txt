# The stories that come with the program. Every person and place in them is invented.
# To write your own, copy one of these. README.md explains each line.

story: Goats at the library
width: 16
lines: 2
text: Eleven goats hired to clear weeds behind the Alder Falls library slipped through an open
  gate on Tuesday and devoured the building's prize rose garden. "They left the weeds," said head
  librarian June Okafor.
fact: Who did it = goats, herd
fact: What they did = devour, consume, destroy, munch, ruin, eat; devours, consumes, destroys,
  munches, ruins, eats; devoured, destroyed, ruined, ate; eaten
fact: What was lost = rose garden, flowers, blooms, garden, roses
fact: Where = library
answer: Hired goats eat
answer: library's roses

story: A later first bell
width: 19
lines: 2
text: The Marlow school board voted 5-2 on Monday to begin the high school day an hour later next
  fall. A survey had found that half of all students fall asleep in first period at least once a
  week. Coaches warned that practices will now end after dark.
fact: Who decided = school board, trustees, board
fact: The decision = authorizes, approves, endorses, adopts, passes, backs, OKs; approve, adopt,
  back, OK; votes; vote
fact: What changes = school day, start time, classes, start, bell
fact: Which way = delayed, later; delay
synonyms: high school, school
answer: School board backs
answer: later start next fall

story: The cheese spill
width: 24
lines: 1
text: A truck carrying 18 tons of melted cheese overturned on Route 9 before dawn on Friday,
  closing the highway for eleven hours. The driver was not hurt. Crews used snowplows to clear the
  road.
fact: What spilled = melted cheese, cheese
fact: The effect = shuts down, closes, blocks, shuts, clogs, jams; closed, blocked, shut
fact: Where = Route 9, highway, Rt. 9, road
synonyms: spillage, spill
answer: Cheese spill shuts Route 9

story: The missing money
width: 13
lines: 3
text: State auditors have opened an investigation into Wexham Mayor Walter Womack after $40,000
  disappeared from the town's fireworks fund. Womack, who has not been charged, said that the money
  was "probably in a different drawer."
fact: Who = Walter Womack, Womack, mayor
fact: What has begun = investigation, inquiry, probe, audit; investigated, audited, probed;
  investigates, probes; investigate
fact: How much = $40,000, $40K
fact: What became of it = vanished, missing, lost; disappears, vanishes
answer: Mayor probed
answer: after $40,000
answer: goes missing

story: A checkmate at nine
width: 15
lines: 2
text: Mina Waweru, 9, defeated six adults on Sunday to win the state chess championship, becoming
  its youngest winner in 80 years. She celebrated with a nap in the car.
fact: Who = Mina Waweru, youngster, Waweru, child, girl, kid; 9-year-old
fact: Her age = nine, 9; 9-year-old
fact: What she did = captures, clinches, claims, takes, wins; won
fact: The game = chess
fact: The prize = championship, tournament, crown, title
answer: Girl, 9, wins
answer: state chess title

story: The mammoth in the car wash
width: 14.5
lines: 3
text: Construction workers digging the foundation for a car wash in Millbrook uncovered the skull
  of a woolly mammoth on Wednesday. Building will be postponed for six months while a university
  team searches for the rest of the animal.
fact: The animal = woolly mammoth, mammoth
fact: What was found = skull; remains, fossil, bones
fact: The effect = postpones, suspends, delays, stalls, halts; postpone, suspend, delay, stall,
  halt; postponed, delayed, stalled, halted
fact: The project = car wash, carwash
answer: Mammoth skull
answer: halts work
answer: on car wash

story: Water bills
width: 17
lines: 2
text: Household water bills in Port Emory will increase by 12 percent in March, the city council
  announced on Thursday. The money will replace wooden mains that were laid in 1896 and now leak a
  third of what they carry.
fact: What = water
fact: What changes = charges, prices, rates, bills, fees
fact: Which way = go up, increase, climb, jump, rise; up; hike
fact: By how much = 12 percent, 12%
fact: When = March
answer: Water bills to rise
answer: 12% in March

story: The swimming pig
width: 10.5
lines: 3
text: Volunteer firefighters rescued a 300-pound pig named Wilhelmina from a motel swimming pool
  on Saturday, after she wandered away from the county fair. The operation took two hours, a winch
  and a bag of marshmallows.
fact: Who came = firefighters, volunteers, fire crew, crews; crew
fact: What they did = rescue, hoist, save, pull, lift; rescues, hoists, saves, pulls, lifts;
  rescued, saved
fact: The animal = Wilhelmina, swine, hog, pig
fact: Where = swimming pool, pool
answer: Fire crew
answer: saves pig
answer: from pool
