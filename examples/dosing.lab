# Add 5 g of dye to a beaker of water, despite a noisy cable and a pump that drops off the bus.

liquid water
liquid dye density 1.05g/mL absorbs 12AU at 630nm width 35nm

vessel stock 250mL tare 140g holds 200mL dye
vessel beaker 100mL tare 48.2g holds 50mL water
tube feed from stock to beaker volume 0.4mL

# This balance speaks a command set of its own. The other instruments speak the built-in ones.
protocol sics for balance
  commands end "\r\n"
  on "SI" reply "S {stable:S:D} {weight:g:3:10} g"
  on "Z"  do tare reply "Z A"
  unknown "ES"
end

pump pump on feed max 120mL/min delivers 96%
balance scale under beaker speaks sics settle 600ms noise 2mg baud 4800
spectrometer spec in beaker at 630nm

when mass of beaker >= 99g then garble scale
when mass of beaker >= 100.5g then hangup pump for 2s

goal mass of beaker = 103.2g +- 50mg
goal absorbance of beaker at 630nm = 1.04AU +- 0.02AU
goal always spilled = 0mL
limit 60s
