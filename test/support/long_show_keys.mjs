// The keys that win show 317 with only a few seconds of each call to spare. They're the sheltering
// robot's, made to wait before each last switch. Each digit lasts a tenth of a second, and is a
// place in a square of nine: 0 is up and left, 4 is no key, and 8 is down and right.
//
// If the houses, the sliding or the robot change, print the digits again with
//
//     stet eval site/src/long_show.tests -v 'keys_for(317)[each(0..5)]'
//
// and paste them here. `repeat` only keeps the long runs short. Then check that `lostTry` still
// loses, and bring the figures in longest_show.mjs up to date.
export const number = 317;
export const calls = [
  "0103336347047033344344344355555557766636675677144444444444444444444443000034664304611204" +
    "148887" + "44".repeat(373) + "8888854452154457764848875852542455445445175",
  "222224245785472421104241511211314417777" + "44".repeat(15) +
    "666332254444333333467740314311437345555" + "44".repeat(366) +
    "22585854454454451757677472746758572585585157110000330050",
  "0000036414212255555875011131566764444467666374343177438888446300011001043234220111117" +
    "71".repeat(13) + "700110336673114635558" + "53".repeat(354) + "667788744738177648556383",
  "000010111141403666665555885255766633363340340334347888778101353500030330605" + "71".repeat(15) +
    "011110224143777844444444444444001000216666778888000010018888" + "44".repeat(337) +
    "40030304885844444444444878777446471117777748464",
  "8888878778664755572733000023336363333333555555555554" + "53".repeat(24) +
    "3333333334434431121363737877887511114444444444444444442511125542548110300525421735353535" +
    "35353531330333344344664772252" + "44".repeat(311) +
    "42252524663644444444444444446633067747348758555724",
];

// This loses the last call after 89 seconds. She sets off four seconds sooner for its last switch,
// and stops short of it.
export const lostTry = calls[4].slice(0, -89) + calls[4].slice(-49, -17) + "4".repeat(58);
