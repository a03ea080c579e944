From line3@plant.example Thu Jan  7 06:00:00 2027
From: Line 3 controller <line3@plant.example>
Subject: Subgroup 101
Message-ID: <101@plant.example>

Subgroup: 101
Center line: 10.00
Sigma: 0.10
Measurements: 10.02, 9.97, 10.04

From line3@plant.example Thu Jan  7 06:10:00 2027
From: Line 3 controller <line3@plant.example>
Subject: Subgroup 102
Message-ID: <102@plant.example>

Subgroup: 102
Center line: 10.00
Sigma: 0.10
Measurements: 10.29, 10.30, 10.31

From line3@plant.example Thu Jan  7 06:20:00 2027
From: Line 3 controller <line3@plant.example>
Subject: Subgroup 103
Message-ID: <103@plant.example>

Subgroup: 103
Center line: 10.00
Sigma: 0.10
Measurements: 10.11, ERR, 10.09

From line3@plant.example Thu Jan  7 06:30:00 2027
From: Line 3 controller <line3@plant.example>
Subject: Subgroup 104
Message-ID: <104@plant.example>

Subgroup: 104
Center line: 10.00
Sigma: 0.10
Measurements: 10.41, 10.38, 10.44

From line3@plant.example Thu Jan  7 06:40:00 2027
From: Line 3 controller <line3@plant.example>
Subject: Subgroup 105
Message-ID: <105@plant.example>

Subgroup: 105
Center line: 10.00
Sigma: 0.10
Measurements: 10.22, 10.25, 10.21
