// Turns a Model into what the program's own functions take. It's apart from the model, which has to
// stay free of the program's code.
import ./cut { Cut }
import ./joint { Dimensions, Joint }
import ./model { Model }
import ./units { Unit }

pub fn cut_for(wanted: Model) -> Cut {
  Model { main, branch, wall, angle, .. } = wanted
  joint = Joint(Dimensions { main, branch, wall, angle }) catch _ { panic("it can be made") }
  Cut { joint, edge: if wanted.fits_inside { :inside } else { :outside }, setback: wanted.setback }
}

pub fn unit_for(wanted: Model) -> Unit {
  if wanted.is_metric { :millimeters } else { :inches }
}
