# The command sets that an instrument speaks unless its line has `speaks`.

protocol pump for pump
  on "ID?"                reply "PRETEND PUMP 1"
  on "RATE {rate:mL/min}" reply "OK"
  on "RATE?"              reply "{rate:mL/min:3}"
  on "RUN"                do run reply "OK"
  on "DOSE {dose:mL}"     do dispense reply "OK"
  on "STOP"               do stop reply "OK"
  on "DIR FWD"            do forward reply "OK"
  on "DIR REV"            do reverse reply "OK"
  on "CLEAR"              do clear reply "OK"
  on "STATUS?"            reply "{running:RUN:IDLE} {reversed:REV:FWD} {pumped:mL:4} {remaining:mL:4}"
  unknown "ERR COMMAND"
  refused "ERR RANGE"
end

protocol balance for balance
  on "ID?"   reply "PRETEND BALANCE 1"
  on "READ?" reply "{stable:ST:US} {weight:g:3} g"
  on "TARE"  do tare reply "OK"
  unknown "ERR COMMAND"
end

protocol spectrometer for spectrometer
  on "ID?"                  reply "PRETEND SPECTROMETER 1"
  on "READ?"                reply "{stable:ST:US} {absorbance:AU:4} AU"
  on "WAVE {wavelength:nm}" reply "OK"
  on "WAVE?"                reply "{wavelength:nm:1}"
  on "BLANK"                do blank reply "OK"
  unknown "ERR COMMAND"
  refused "ERR RANGE"
end
