// Runs the real main, and the real C module, on a simulated machine. The tests beside this file do
// that for one topic each, and ../main.tests does it for the command's main job.
import server/scenarios { CommandResult }
import ../main
import ../old_module { Pathfinder }

const header = "street,from,to,meters,one_way,max_width,inspect,heading\n"
pub const usual_arguments = "town.csv --station Cuartel --truck-width 2.5"

pub fn with_file(text: Str, scene: fn()) {
  scenarios.run(main.main, autostart: false, files: [("town.csv", text)], scene)
}

pub fn with_streets(rows: Str, scene: fn()) { with_file("{header}{rows}", scene) }

pub fn refused(message: Str) -> CommandResult {
  CommandResult { exit_code: 2, stderr: "hydrants: {message}\n" }
}

pub const village: Str = embed "../../examples/village.csv"

// Three of its four listed streets are out of reach, each for a different reason.
pub const town_with_obstacles = """
  Prat,Cuartel,Plaza,100,no,,no,E
  Colón,Plaza,Muelle,1200,yes,,yes,N
  Costanera,Muelle,Cuartel,1300,no,,no,SW
  Pasaje Sur,Plaza,Capilla,50,no,2.4,yes,S
  Los Aromos,Capilla,Cancha,50,no,,yes,S
  Salida,Muelle,Ruta 5,900,yes,,yes,E
  """

// Makes both tours invalid in the next run, for a town of one listed street. The nearest-first tour
// stays at the station, and the balanced one is given no way back there.
pub fn break_pathfinder() {
  Pathfinder.nearest_first_tour.answer_next([])
  for _ in 0..2 { Pathfinder.drive.answer_next(some([])) }
}
