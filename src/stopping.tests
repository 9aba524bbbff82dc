test strongest {
  false, none => none
  false, :hup => :hup
  true, none  => :int
  true, :hup  => :int
  true, :term => :term
}
