agreement, accord, deal, pact; agreements, deals, pacts
announces, says; announce, say
approves, endorses, backs, OKs; approve, endorse, back, OK
arrests, nabs; arrested, nabbed, held
assistance, help, aid
attempt, effort, bid
automobile, vehicle, car
begins, starts, opens; begin, start
celebration, festival, party
championship, title; champion, champ
children, kids; child, kid
collision, crash
competition, contest
controversy, argument, dispute, row
criticizes, slams, raps
decrease, decline, drop, dip; decreases, declines, drops, dips
defeats, beats, tops; defeat, beat
demands, requests, seeks, asks
destroys, wrecks, ruins; destroy, wreck, ruin
discovers, uncovers, unearths, finds; discover, uncover, unearth, find
discovered, uncovered, unearthed, found
employees, workers, staff
enormous, massive, giant, huge, big
explosion, blast
following, after
government, govt.
increases, climbs, rises
injures, hurts; injured, hurt
investigation, inquiry, probe
manager, director, chief, boss
money, funds, cash
negotiations, discussions, talks
overturns, flips, tips; overturned, flipped
physician, doctor
postpones, delays; postpone, delay; postponed, delayed
prohibits, forbids, bans; prohibit, forbid, ban
promises, pledges, vows
proposal, plan
purchases, buys; purchase, buy
receives, gets; receive, get
reduces, trims, cuts; reduce, trim, cut; reduction, cut
rescues, saves; rescue, save; rescued, saved
residents, locals
resigns, quits
students, pupils
television, TV
university, college
victory, win
