// An heir's portrait in profile, on a ground whose colour shows their temperament.
import ./families { Heir }

const profile = "M30 104C36 96 40 88 38 78C28 72 22 60 23 48C24 30 38 20 52 21C63 22 70 29 71 40"
  + "C71.5 44 70.5 46 71.5 49L77 59C77.5 61 74 62 72.5 62.5C72.5 64 74 65.5 73.5 66.5L71.5 68"
  + "C73 69 73 70.5 71.5 71.5C70.5 73 72 76 70 78.5C67 81 62 79.5 59 80.5C57 86 59 92 64 100"
  + "C68 105 69 108 68 110C55 114 40 110 30 104Z"

// The hair or the hat that was in fashion.
table headwear(generation: Int) -> Str {
  1    => "M70 35C66 18 46 14 33 23C36 10 17 7 13 20C11 28 17 34 24 33C17 47 22 68 37 75C42 70 44 62 46 55C48 66 55 66 54 52C57 44 62 38 70 35Z"
  2    => "M12 45C20 42 24 40 25 38L19 9C32 2 50 0 64 3L68 30C73 30 78 28 82 27C80 36 62 38 55 40C54 52 60 62 56 69C49 66 49 56 46 52C42 58 42 68 36 74C27 69 22 58 22 47Z"
  3    => "M71 36L84 31C80 24 72 22 66 21C64 10 52 7 44 10C38 0 24 2 17 10C26 8 32 11 35 16L33 22L18 27L27 31C21 38 20 46 21 52C8 54 8 76 23 76C28 78 34 76 38 74C44 68 44 58 50 52C58 48 60 38 71 36Z"
  4    => "M86 39C82 35 77 33 74 32C78 22 58 14 42 17C26 19 16 32 21 44C20 56 25 66 34 72C40 66 41 56 46 52L52 56L55 42C66 40 76 42 86 39Z"
  5    => "M73 38C74 22 56 13 40 18C34 20 29 24 26 29C12 22 4 38 9 54C12 64 10 72 5 78C22 76 22 58 21 46C21 60 27 70 37 75C43 68 44 58 50 53C56 48 58 42 60 38Z"
  else => "M76 36L71 30L77 24L67 22L69 14L58 17L54 9L47 16L37 11L35 19L25 20L26 27C17 40 20 62 35 73C40 66 41 56 46 52L52 58L55 44L62 36Z"
}

pub view Cameo(heir: Heir) {
  <svg class="cameo ground-{heir.temperament.name}" viewBox="-14 -14 124 146" aria-hidden="true">
    <ellipse cx="48" cy="59" rx="58" ry="69"/>
    <path class="face" d={profile}/>
    <path class="headwear" d={headwear(heir.generation)}/>
  </svg>
}
