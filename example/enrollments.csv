student,paper
Ann,Maths
Ann,French
Ann,Art
Ann,Biology
Bo,Maths
Bo,French
Bo,Biology
Bo,Physics
Cy,Maths
Cy,German
Cy,Art
Cy,Physics
Dev,Maths
Dev,French
Dev,Art
Dev,Physics
Eve,Maths
Eve,German
Eve,History
Eve,Physics
Finn,Maths
Finn,French
Finn,Biology
Finn,Physics
Gus,Maths
Gus,French
Gus,Art
Gus,Biology
Hana,Maths
Hana,French
Hana,Art
Hana,Physics
