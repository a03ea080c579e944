From line3@plant.example Thu Jan  7 06:40:00 2027
From: Line 3 controller <line3@plant.example>
Subject: Subgroup 105
Message-ID: <105@plant.example>

Subgroup: 105
Center line: 10.00
Sigma: 0.10
Measurements: 10.22, 10.25, 10.21

From line3@plant.example Thu Jan  7 14:00:00 2027
From: Line 3 controller <line3@plant.example>
Subject: Subgroup 106
Message-ID: <106@plant.example>

Subgroup: 106
Center line: 10.00
Sigma: 0.10
Measurements: 10.21, 10.23, 10.22
