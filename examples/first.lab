liquid water
liquid dye
vessel stock 100mL holds 50mL dye
vessel beaker 50mL holds 20mL water
tube feed from stock to beaker
pump pump on feed

when dye in beaker >= 1mL then hangup pump
goal dye in beaker = 2mL
goal always spilled = 0mL
