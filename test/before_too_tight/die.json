{"cuts":[{"from":{"x":200.750000,"y":-49.500000},"to":{"x":280.750000,"y":-49.500000}},{"from":{"x":482.250000,"y":-49.500000},"to":{"x":562.250000,"y":-49.500000}},{"from":{"x":0.000000,"y":-40.250000},"to":{"x":200.500000,"y":-40.250000}},{"from":{"x":281.000000,"y":-40.250000},"to":{"x":482.000000,"y":-40.250000}},{"from":{"x":200.500000,"y":0.500000},"to":{"x":200.750000,"y":0.500000}},{"from":{"x":280.750000,"y":0.500000},"to":{"x":281.000000,"y":0.500000}},{"from":{"x":482.000000,"y":0.500000},"to":{"x":482.250000,"y":0.500000}},{"from":{"x":562.250000,"y":0.500000},"to":{"x":562.500000,"y":0.500000}},{"from":{"x":-15.000000,"y":0.750000},"to":{"x":0.000000,"y":0.750000}},{"from":{"x":205.500000,"y":106.000000},"to":{"x":275.500000,"y":106.000000}},{"from":{"x":487.000000,"y":106.000000},"to":{"x":557.000000,"y":106.000000}},{"from":{"x":205.500000,"y":126.000000},"to":{"x":275.500000,"y":126.000000}},{"from":{"x":487.000000,"y":126.000000},"to":{"x":557.000000,"y":126.000000}},{"from":{"x":-15.000000,"y":150.750000},"to":{"x":0.000000,"y":150.750000}},{"from":{"x":280.500000,"y":151.000000},"to":{"x":281.000000,"y":151.000000}},{"from":{"x":482.000000,"y":151.000000},"to":{"x":482.250000,"y":151.000000}},{"from":{"x":562.250000,"y":151.000000},"to":{"x":562.500000,"y":151.000000}},{"from":{"x":281.000000,"y":151.500000},"to":{"x":482.000000,"y":151.500000}},{"from":{"x":200.500000,"y":191.000000},"to":{"x":280.500000,"y":191.000000}},{"from":{"x":482.250000,"y":191.000000},"to":{"x":562.250000,"y":191.000000}},{"from":{"x":0.000000,"y":232.000000},"to":{"x":200.500000,"y":232.000000}},{"from":{"x":-15.000000,"y":0.750000},"to":{"x":-15.000000,"y":150.750000}},{"from":{"x":0.000000,"y":-40.250000},"to":{"x":0.000000,"y":0.750000}},{"from":{"x":0.000000,"y":150.750000},"to":{"x":0.000000,"y":232.000000}},{"from":{"x":200.500000,"y":-40.250000},"to":{"x":200.500000,"y":0.500000}},{"from":{"x":200.500000,"y":151.000000},"to":{"x":200.500000,"y":232.000000}},{"from":{"x":200.750000,"y":-49.500000},"to":{"x":200.750000,"y":0.500000}},{"from":{"x":205.500000,"y":106.000000},"to":{"x":205.500000,"y":126.000000}},{"from":{"x":275.500000,"y":106.000000},"to":{"x":275.500000,"y":126.000000}},{"from":{"x":280.500000,"y":151.000000},"to":{"x":280.500000,"y":191.000000}},{"from":{"x":280.750000,"y":-49.500000},"to":{"x":280.750000,"y":0.500000}},{"from":{"x":281.000000,"y":-40.250000},"to":{"x":281.000000,"y":0.500000}},{"from":{"x":281.000000,"y":151.000000},"to":{"x":281.000000,"y":151.500000}},{"from":{"x":482.000000,"y":-40.250000},"to":{"x":482.000000,"y":0.500000}},{"from":{"x":482.000000,"y":151.000000},"to":{"x":482.000000,"y":151.500000}},{"from":{"x":482.250000,"y":-49.500000},"to":{"x":482.250000,"y":0.500000}},{"from":{"x":482.250000,"y":151.000000},"to":{"x":482.250000,"y":191.000000}},{"from":{"x":487.000000,"y":106.000000},"to":{"x":487.000000,"y":126.000000}},{"from":{"x":557.000000,"y":106.000000},"to":{"x":557.000000,"y":126.000000}},{"from":{"x":562.250000,"y":-49.500000},"to":{"x":562.250000,"y":0.500000}},{"from":{"x":562.250000,"y":151.000000},"to":{"x":562.250000,"y":191.000000}},{"from":{"x":562.500000,"y":0.500000},"to":{"x":562.500000,"y":151.000000}}],"creases":[{"panel":"back","fold":"inward","from":{"x":281.000000,"y":0.500000},"to":{"x":281.000000,"y":151.000000}},{"panel":"bottom_left","fold":"inward","from":{"x":482.250000,"y":0.500000},"to":{"x":562.250000,"y":0.500000}},{"panel":"bottom_right","fold":"inward","from":{"x":200.750000,"y":0.500000},"to":{"x":280.750000,"y":0.500000}},{"panel":"floor_back","fold":"inward","from":{"x":281.000000,"y":0.000000},"to":{"x":482.000000,"y":0.000000}},{"panel":"floor_front","fold":"inward","from":{"x":0.000000,"y":0.000000},"to":{"x":200.500000,"y":0.000000}},{"panel":"left","fold":"inward","from":{"x":482.000000,"y":0.500000},"to":{"x":482.000000,"y":151.000000}},{"panel":"lid","fold":"inward","from":{"x":0.000000,"y":151.500000},"to":{"x":200.500000,"y":151.500000}},{"panel":"right","fold":"inward","from":{"x":200.500000,"y":0.500000},"to":{"x":200.500000,"y":151.000000}},{"panel":"seam","fold":"inward","from":{"x":0.000000,"y":0.750000},"to":{"x":0.000000,"y":150.750000}},{"panel":"top_left","fold":"inward","from":{"x":482.250000,"y":151.000000},"to":{"x":562.250000,"y":151.000000}},{"panel":"top_right","fold":"inward","from":{"x":200.500000,"y":151.000000},"to":{"x":280.500000,"y":151.000000}}],"cut_length":2462.000000,"crease_length":1523.500000,"blank":{"x":-15.000000,"y":-49.500000,"width":577.500000,"height":281.500000},"area":131208,"per_sheet":null}
