import icons { Icon }
import ../rules/room { Limit }
import ../rules/species { Species }

table outline(species: Species) -> Str {
  :cod      => "M1 15C5 10 11 8 17 7L20 2 27 6 30 3 38 8 42 5 47 11 52 12 62 7Q60 14 62 22L52 17 47 18 43 24 38 20 31 26 28 22C17 24 10 22 6 19L5 23 4 18Z"
  :haddock  => "M2 16C6 11 11 9 16 8L21 0 25 8 30 4 38 9 42 6 47 12 52 13 63 7 59 15 63 23 52 17 47 18 43 23 38 20 31 25 28 21C16 23 7 21 2 16Z"
  :plaice   => "M5 14C11 8 19 1 29 0 38 2 44 9 50 12L59 8Q62 14 59 20L50 16C44 19 38 26 29 28 19 27 11 20 5 14Z"
  :saithe   => "M1 14C6 10 12 8 19 8L23 3 28 7 31 4 39 9 43 7 47 12 52 13 63 5 58 14 63 23 52 15 47 17 43 21 39 19 30 24 27 21C16 21 7 19 1 14Z"
  :hake     => "M0 12C6 10 12 9 18 9L21 4 25 9 27 6 44 9 49 7 52 13 55 13 63 9V20L55 16 52 16 49 21 44 19 27 22 25 20C16 20 8 19 0 16L6 14Z"
  :monkfish => "M2 12L11 17 4 11C8 8 11 7 14 7 13 3 10 2 7 4L6 2C11 0 15 2 16 7 24 6 32 10 38 12L43 8 47 14 53 15 61 10Q64 16 61 23L53 19 46 20 43 24 39 21 31 22 31 28 22 24C10 25 3 21 2 12Z"
}

// A silhouette in the species' color, which always stands beside the species' name.
pub view Fish(species: Species) {
  <svg class="fish species-{species.name}" viewBox="0 0 64 28" aria-hidden="true">
    <path d={outline(species)}/>
    <circle
      cx={if species == :plaice or species == :monkfish { 14 } else { 10 }}
      cy="12.6"
      r="1.3"
    />
  </svg>
}

// The fish that stops the boats, or a calendar if the year's end does.
pub view Stopper(limit: Limit) {
  match limit {
    :allowance(species) => <Fish species={species}/>
    :year_end => <span class="fish year-end"><Icon name={icons.calendar_check}/></span>
  }
}
