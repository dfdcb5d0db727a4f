// The least soap in a cell that has this shade.
pub fn soap_for(shade: Shade) -> Size {
  var soap = 0
  while shade_of(soap) < shade { soap += 1 }
  soap
}
