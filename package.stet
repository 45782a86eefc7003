stet 55 sha384:26ddffcae810c9e652173bd82c143449b901fbec22662ef3d37be99e9c436ea6b13803723d2f2c6d0cbd96cded67af8a

// All that this program may access. If its code needs more, stet check says what to add.
limits src/main.stet
  may run anything  // The operator names the program and its arguments.
  may edit /proc/self/fd/1  // It's opened to see whether a pipe has been read.
  only src/program may use exec.any_program
  only src/hangup may use ProcessControl.signal_group
  only src/link may use Stdout.write_unbuffered
  // A stream is another way to standard output, so the modules that have one can't write to it.
  only src/tty, src/outlet may use Exec.standard_stream
  only src/program may use Net.write
