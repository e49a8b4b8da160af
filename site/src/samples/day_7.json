{"pattern":"poppy","goods":{"trinkets":[{"kind":"tile","color":"blue","site":"wall"},{"kind":"glass","color":"violet","site":"wall"},{"kind":"block","color":"blue","site":"wall"},{"kind":"block","color":"silver","site":"wall"},{"kind":"glass","color":"red","site":"wall"},{"kind":"bead","color":"green","site":"wall"},{"kind":"door_key","color":"gold","site":"porch"},{"kind":"earring","color":"green","site":"porch"},{"kind":"ring","color":"silver","site":"porch"},{"kind":"marble","color":"violet","site":"porch"},{"kind":"crystal","color":"green","site":"porch"},{"kind":"crystal","color":"red","site":"porch"},{"kind":"teaspoon","color":"silver","site":"cafe"},{"kind":"sugar_spoon","color":"gold","site":"cafe"},{"kind":"die","color":"red","site":"cafe"},{"kind":"crystal","color":"green","site":"cafe"},{"kind":"marble","color":"silver","site":"cafe"},{"kind":"glass","color":"red","site":"cafe"},{"kind":"shed_key","color":"silver","site":"shed"},{"kind":"watch","color":"gold","site":"shed"},{"kind":"stamp","color":"blue","site":"shed"},{"kind":"glass","color":"red","site":"shed"},{"kind":"crayon","color":"white","site":"shed"},{"kind":"tile","color":"silver","site":"shed"},{"kind":"bottle_cap","color":"gold","site":"pond"},{"kind":"marble","color":"gold","site":"pond"},{"kind":"crystal","color":"silver","site":"pond"},{"kind":"glass","color":"violet","site":"pond"},{"kind":"glass","color":"white","site":"pond"},{"kind":"tile","color":"blue","site":"pond"},{"kind":"crystal","color":"red","site":"kiln"},{"kind":"block","color":"blue","site":"kiln"},{"kind":"bead","color":"green","site":"kiln"},{"kind":"glass","color":"green","site":"kiln"},{"kind":"glass","color":"silver","site":"kiln"},{"kind":"crystal","color":"red","site":"kiln"}],"places":[{"mosaic":0},{"nest":1},{"mosaic":1},{"nest":2},{"mosaic":7},{"mosaic":3},"home","home","home",{"nest":6},"home",{"mosaic":8},"home","home","home","home","home","home","home","home","home","home","magpie","home","home","home","home",{"nest":4},{"nest":4},"home","home","home","home","home","home","home"],"pantry":{"peanuts":32,"cheese":6},"trades":[{"trinket":0,"look":{"color":"blue","shape":"square","shine":"glossy"},"reward":1,"haggle":"first_offer"},{"trinket":6,"look":{"color":"gold","shape":"long","shine":"sparkly"},"reward":1,"haggle":"first_offer"},{"trinket":4,"look":{"color":"red","shape":"pointed","shine":"glossy"},"reward":1,"haggle":"first_offer"},{"trinket":8,"look":{"color":"silver","shape":"round","shine":"sparkly"},"reward":1,"haggle":"first_offer"},{"trinket":5,"look":{"color":"green","shape":"long","shine":"glossy"},"reward":1,"haggle":"first_offer"},{"trinket":2,"look":{"color":"blue","shape":"square","shine":"dull"},"reward":1,"haggle":"first_offer"},{"trinket":7,"look":{"color":"green","shape":"pointed","shine":"sparkly"},"reward":1,"haggle":"first_offer"},{"trinket":11,"look":{"color":"red","shape":"pointed","shine":"sparkly"},"reward":1,"haggle":"first_offer"},{"trinket":18,"look":{"color":"silver","shape":"long","shine":"dull"},"reward":1,"haggle":"first_offer"},{"trinket":19,"look":{"color":"gold","shape":"round","shine":"glossy"},"reward":1,"haggle":"first_offer"}],"favors":[],"received":60,"begged":0},"stage":{"bargaining":[22,null]},"day":7,"errands_today":1,"goodwill":{"grievances":[],"returns":[6,8,7,18,19]},"thefts":5,"softness":0,"unsold":[1,3,9,22,27,28]}
